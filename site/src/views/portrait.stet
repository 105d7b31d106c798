import ../rules/yard { Coat }

// A horse's head, in the colors of its coat. One that has been removed has none.
pub view Portrait(coat: Coat?) {
  <svg class="portrait" data-coat={coat} viewBox="0 0 48 48" aria-hidden="true">
    <path
      class="coat"
      d="M41 48C42 32 38 18 29 13L28 5L24 11.5C21 12.5 19 15 17.5 18L9.5 29C8 31.5 9.5 34.5 12.5 35C15 35.5 16.5 34 18 32.5C21 32 24 30.5 25.5 28C26 34 23 41 19 48Z"
    />
    if coat == :piebald {
      <path
        class="white"
        d="M27.5 33C30 29 34 31 38 27L41 40C36 37 32 43 26.5 41C25.5 38 27 36 27.5 33Z"
      />
    }
    if coat == :chestnut {
      <path class="white" d="M18 17.2L9.5 29L11.8 29L20 17.5Z"/>
    }
    <path
      class="mane"
      d="M28.5 10.5C40 13 46 29 46 48H38C39 35 35 21 27 15C24 15 20 16 17.5 18.5C18 13 22 10 28.5 10.5Z"
    />
    <circle class="eye" cx="22.5" cy="20.5" r="1.2"/>
    <circle class="eye" cx="12.3" cy="31.3" r="0.8"/>
  </svg>
}
