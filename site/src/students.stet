// The students. A puzzle's first stencil is the first student's, and so on.

pub table Student | first_name: Str | color: Literal | skin: Literal | hair: Literal {
  ada             | "Ada"           | "#ff5470"      | "#8d5a3b"     | "#241a18"
  ben             | "Ben"           | "#27c98b"      | "#f6cba6"     | "#c4602a"
  cleo            | "Cleo"          | "#a97bff"      | "#dfa877"     | "#3a2620"
  dev             | "Dev"           | "#ff8a2b"      | "#b57b4e"     | "#1c1a22"
  emi             | "Emi"           | "#3db4ff"      | "#f3d2b0"     | "#20202c"
  finn            | "Finn"          | "#f472dc"      | "#f8d3b8"     | "#dcab3c"
  gia             | "Gia"           | "#93c925"      | "#6f4630"     | "#4a2a20"
  hugo            | "Hugo"          | "#b4c0d8"      | "#d9a06e"     | "#6b4226"
}

pub fn student_at(index: Int) -> Student { Student.all[index] }

// A student faces right, with their feet at the origin, and is 150 units tall.
pub view Figure(student: Student, is_running: Bool = false, is_cheering: Bool = false) {
  <g
    class="figure"
    class.running={is_running}
    class.cheering={is_cheering}
    style.--beat="{Int(student) * -170}ms"
  >
    <path class="leg far" d="M-6 -44V-6h8"/>
    <path class="arm far" d="M-12 -84l-10 30" stroke={student.skin}/>
    <path class="leg near" d="M7 -44V-6h8"/>
    <rect x="-18" y="-94" width="36" height="54" rx="13" fill={student.color}/>
    <path class="arm near" d="M13 -84l10 30" stroke={student.skin}/>
    if Int(student) % 2 == 0 { <circle cx="-22" cy="-134" r="13" fill={student.hair}/> }
    <circle cy="-117" r="25" fill={student.skin}/>
    <path d="M25 -123A26 26 0 1 0 -20 -101Q-10 -112 -9 -127Q8 -121 25 -123z" fill={student.hair}/>
    <path class="face" d="M3 -115v2M16 -115v2M5 -104q5 4 10 0"/>
  </g>
}

pub view Portrait(student: Student) {
  <svg class="portrait" viewBox="-38 -150 72 72" aria-hidden="true">
    <Figure student={student}/>
  </svg>
}
