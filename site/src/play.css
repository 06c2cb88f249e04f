#standing { font-weight: 600; }
.tip { margin-top: 0.7rem; padding-top: 0.7rem; border-top: 1px dashed #8886; }
.aids { display: flex; flex-wrap: wrap; align-items: center; justify-content: space-between; margin-top: 0.7rem; }
.aids label { margin: 0; }

@media (max-width: 51rem) {
  .tip { margin-top: 0.4rem; padding-top: 0.3rem; font-size: 0.8rem; line-height: 1.3; }
}
