// A puzzle's mark, stuck on the top right corner of its photo or its poster.
import icons { Icon }
import ./record { Mark }

pub view Sticker(mark: Mark) {
  match mark {
    :unsolved => {}
    :with_hints => <span class="sticker" role="img" aria-label="Solved with hints">
      <Icon name={icons.check}/>
    </span>
    :unaided => <span class="sticker gold" role="img" aria-label="Solved without a hint">
      <Icon name={icons.star}/>
    </span>
  }
}
