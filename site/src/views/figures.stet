// The cast, each drawn around the origin to fit one cell.
import ../rules/position { Side }

// One of the pheasant feathers that a body wears if it's heavy enough to push.
const plume = "M3-22C7-44 33-48 32-17"

// A body grows at each strength where it moves differently.
table bulk(strength: Int) -> F64 {
  1     => 0.72
  2..=3 => 0.86
  4..=7 => 1.0
  else  => 1.1
}

// On the board, a body's strength is moved aside to make room for its cell's name.
pub view Body(strength: Int, aside: Int = 0) {
  <g class="head" transform="translate(0 -8) scale({bulk(strength)})">
    <Monkey is_plumed={strength >= 4}/>
  </g>
  <g class="strength" transform="translate({aside} 18)">
    <rect x="-12.5" y="-9" width="25" height="18" rx="9" fill="#b5231c" stroke="#ffd977"/>
    <text y="6">"{strength}"</text>
  </g>
}

pub view Portrait(side: Side) {
  <svg class="portrait" viewBox="-38 -45 76 76" aria-hidden="true">
    if side == :monkey { <Monkey is_plumed={true}/> } else { <Guard/> }
  </svg>
}

// His face is the red peach of the opera mask, under the golden headband.
pub view Monkey(is_plumed: Bool) {
  <g stroke="#4a2108" stroke-width="1.5" stroke-linejoin="round" stroke-linecap="round">
    for side in [-1, 1] {
      <g transform="scale({side} 1)">
        if is_plumed {
          <g fill="none">
            <path d={plume} stroke="#ffcf6b" stroke-width="3"/>
            <path
              d={plume}
              stroke="#c8401f"
              stroke-width="3"
              stroke-dasharray="2.5 3"
              stroke-linecap="butt"
            />
          </g>
        }
        <circle cx="23" cy="1" r="7.5" fill="#e39a2d"/>
        <circle cx="24" cy="1" r="3.5" fill="#ffd9b0" stroke="none"/>
      </g>
    }
    <circle class="face" r="23" fill="#e39a2d"/>
    <path
      d="M0-8C8-17 20-11 18 2 17 12 9 20 0 20-9 20-17 12-18 2-20-11-8-17 0-8Z"
      fill="#fff3dc"
      stroke="none"
    />
    <path
      d="M0-5C7-13 16-8 14.5 0 13 6 5 7 0 10-5 7-13 6-14.5 0-16-8-7-13 0-5Z"
      fill="#dd3b2e"
      stroke="none"
    />
    for side in [-1, 1] {
      <g transform="scale({side} 1)" stroke="none">
        <ellipse cx="7" cy="-1.5" rx="4.4" ry="4" fill="#ffe27a"/>
        <circle cx="6.5" cy="-1.5" r="2.3" fill="#241005"/>
        <path
          d="M21-10Q14-17 4-15C-1-15 0-22 5-20"
          fill="none"
          stroke="#4a2108"
          stroke-width="5.5"
        />
        <path
          d="M21-10Q14-17 4-15C-1-15 0-22 5-20"
          fill="none"
          stroke="#ffe27a"
          stroke-width="3.2"
        />
      </g>
    }
    <path d="M-7 11Q1 17 8 10" fill="none"/>
  </g>
}

pub view Guard() {
  <g stroke="#0c1533" stroke-width="1.4" stroke-linejoin="round" stroke-linecap="round">
    <path d="M23 24V-20" stroke="#c9a45c" stroke-width="2.5"/>
    <path
      d="M23-35 26-25 23-19 20-25ZM24-18H28Q28-23 33-25 29-16 33-8 28-10 28-14H24Z"
      fill="#e6f0ff"
      stroke-width="0.8"
    />
    <path d="M-22 22Q-22 9-9 8H9Q22 9 22 22 0 35-22 22Z" fill="#4a82d0"/>
    <path d="M-18 18q3 4 6 0m24 0q3 4 6 0" fill="none" stroke="#b9d7fb"/>
    <circle cy="21" r="4.5" fill="#dce9fb"/>
    <path d="M-15-8-20 11Q0 17 20 11L15-8Z" fill="#8fb4e6"/>
    <rect class="face" x="-11" y="-10" width="22" height="24" rx="10" fill="#f6e4cf"/>
    <path d="M0-27C-3-38-13-35-16-26-11-29-6-29 0-24Z" fill="#7fe3df"/>
    <path d="M-17-6Q-16-21-3-23L0-30 3-23Q16-21 17-6 7-10 0-4-7-10-17-6Z" fill="#dce9fb"/>
    <circle cy="-14" r="2.8" fill="#4a82d0" stroke="none"/>
    <path d="M-8-2-3 0M8-2 3 0" stroke-width="2.2"/>
    <path d="M-7 10Q-5 5 0 6 5 5 7 10" fill="none" stroke-width="1.8"/>
  </g>
}

pub view Peach() {
  <path d="M2-18C8-10 17-6 16 4 15 14 5 16 0 14-5 16-15 14-16 4-17-7-4-10 2-18Z" fill="#ffd2b0"/>
  <path d="M2-18C8-10 17-6 16 4 8 8-8 5-14-3-10-10-2-12 2-18Z" fill="#ff8f94"/>
  <path d="M2-16Q-7-2-1 12" fill="none" stroke="#e0606f" stroke-width="1.2"/>
  <path d="M0 14Q-10 6-20 14-9 22 0 14 10 6 20 14 9 22 0 14Z" fill="#7fd6a0"/>
}

pub view Hair() {
  <path
    d="M-3 15C-9 3 7-3 3-16 13-3-3 4-3 15Z"
    fill="currentColor"
    stroke="currentColor"
    stroke-width="0.8"
  />
}

pub view Cloud() {
  <g stroke="currentColor" stroke-width="2" stroke-linecap="round" stroke-linejoin="round">
    <path
      d="M-38 18C-60 18-60-10-40-9-42-32-8-38-1-19 14-30 34-18 29-2 44 0 52 10 72 6 54 24 30 14 16 19 0 28-24 26-38 18Z"
      fill="currentColor"
      fill-opacity="0.2"
    />
    <path
      d="M-40-9C-26-8-27 8-38 5M-1-19C4-4-16 2-19-9-20-15-13-17-11-13M29-2C25 10 10 8 13-1"
      fill="none"
    />
  </g>
}
