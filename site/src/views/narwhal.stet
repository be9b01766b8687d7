// A narwhal, with its forehead at the origin. No part of it is as wide as the tightest squeeze.
import ../ink/acting { Mood }
import ../rules/piece { tusk_length }
import ../rules/setup { Narwhal }

pub view Animal(narwhal: Narwhal, mood: Mood) {
  <g class="narwhal is-{narwhal.name}" data-mood={mood.name}>
    <Tusk/>
    <g transform="translate(-92 0)">
      <path
        class="inked skin flukes"
        d="M4 0C0-14-9-23-21-22C-16-14-19-5-12 0C-19 5-16 14-21 22C-9 23 0 14 4 0"
      />
    </g>
    <path
      class="inked skin"
      d="M3-2C3-22-14-30-34-29C-62-28-78-10-94-4Q-97 0-94 4C-78 12-62 29-32 29C-10 29 3 17 3-2"
    />
    <path class="belly" d="M-3 15C-10 25-20 28-32 28C-56 28-70 17-86 8C-60 18-34 20-3 15"/>
    <path
      class="mottling"
      d="M-38-22h2M-48-18h1M-58-17h2M-43-12h1M-55-8h1M-66-10h2M-76-4h1M-66-1h1"
    />
    <g transform="translate(-38 10)">
      <path class="inked skin flipper" d="M4 0C2 10-6 16-16 16C-15 9-12 3-8-1"/>
    </g>
    <ellipse class="cheek" cx="-29" cy="3" rx="5" ry="3.5"/>
    <Face mood={mood}/>
    <Feature narwhal={narwhal}/>
  </g>
}

view Tusk() {
  <path class="inked ivory" d="M0-5L{tusk_length} 0L0 5Z"/>
  for turn in 1..10 {
    x = 12.0 * F64(turn)
    thickness = 4.6 * (1.0 - x / F64(tusk_length))
    <path class="inked spiral" d="M{x - 3.0} {thickness}L{x + 3.0} {-thickness}"/>
  }
}

view Face(mood: Mood) {
  match mood {
    :calm => {
      <circle class="pupil" cx="-21" cy="-6" r="3"/>
      <path class="inked" fill="none" d="M0 9Q-10 14-19 8"/>
    }
    :startled => {
      <circle class="inked" fill="white" cx="-21" cy="-6" r="6.5"/>
      <circle class="pupil" cx="-20" cy="-6" r="1.8"/>
      <ellipse class="pupil" cx="-10" cy="14" rx="3.5" ry="5"/>
    }
    :smug => {
      <path class="inked" fill="white" d="M-27-7h12a6 5.5 0 0 1-12 0"/>
      <path class="pupil" d="M-22-7h6a3 3.5 0 0 1-6 0"/>
      <path class="inked" fill="none" d="M-29-14q6-8 14-2"/>
      <path class="inked" fill="white" d="M0 10Q-14 13-25 5Q-18 23-3 16Z"/>
    }
    :glum => {
      <circle class="pupil" cx="-21" cy="-4" r="2.6"/>
      <path class="inked" fill="none" d="M-27-6l10-4M0 10Q-9 7-17 14"/>
    }
  }
}

// What tells the five apart.
view Feature(narwhal: Narwhal) {
  match narwhal {
    :agnes => <path class="inked" fill="none" d="M-25-10l-4-3M-22-12l-2-4M-18-12l1-4"/>
    :bjorn => <path class="pupil" d="M-30-13l2-5 3 1 2-3 3 2 3-2 1 3 4 3q-9-2-18 1"/>
    :clive => <path class="inked" fill="none" d="M-29-6a8 8 0 1 1 0 .1Q-36-2-34 6"/>
    :dot => <circle class="birthmark" cx="-41" cy="-11" r="9"/>
    :edmund => <path class="pupil" d="M2 5C-6-1-10 9-19 2C-18 12-5 12 2 5"/>
  }
}
