// What's on the ice besides the narwhals' belongings. None of it affects the swim.
import ../ink/point { Point }
import ../rules/piece { finish }
import ./hand { Caption }

pub view Scenery() {
  <Scientist at={Point(1335.0, 208.0)}/>
  <Seal at={Point(2150.0, -160.0)}/>
  <Caption text="control group" at={Point(2270.0, -190.0)}/>
  <Scientist at={Point(F64(finish) + 1385.0, 214.0)}/>
}

pub view Instructions() {
  <g class="instructions">
    <Caption text="1. Drag things onto them from the margin." at={Point(900.0, -196.0)} size={1.3}/>
    <path d="M630-198Q590-216 540-204m12-11l-12 11 16 4"/>
    <Caption text="2. Drag the cards to rearrange the line." at={Point(940.0, 188.0)} size={1.3}/>
    <path d="M684 190Q650 192 644 224m-6-14l6 14 11-11"/>
  </g>
}

view Scientist(at: Point) {
  <g transform="translate({at.svg()})">
    <path class="inked" fill="#3b4060" d="M-3-14V0h-11l3-5v-9M11-14V0H1l3-5v-9"/>
    <path class="inked" fill="#e2503f" d="M-17-12Q-17-48 0-48T17-12Z"/>
    <circle class="inked" fill="#fffdf6" cy="-55" r="14"/>
    <circle class="inked" fill="#e9b98f" cx="-3" cy="-55" r="9"/>
    <circle class="inked" fill="#fff" cx="-8" cy="-57" r="3.5"/>
    <circle class="inked" fill="#fff" cx="0" cy="-57" r="3.5"/>
    <path class="inked" fill="#fffdf6" d="M-32-44l16-3 5 21-16 3ZM-27-39l8-1M-26-34l8-1"/>
    <path class="inked" fill="none" d="M7-36Q2-22-13-29"/>
  </g>
}

view Seal(at: Point) {
  <g transform="translate({at.svg()})">
    <path
      class="inked"
      fill="#dcdfe6"
      d="M-34 0L-48-3-41-7-46-16-32-8Q-14-26 8-22C8-44 38-42 35-22Q36 0 14 0Z"
    />
    <path class="inked" fill="none" d="M15-28h5M26-28h5M19-21q4 2 4-2 0 4 4 2M8-9Q4 0-5-2"/>
  </g>
}
