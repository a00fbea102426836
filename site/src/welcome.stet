// What a visitor sees.
import ./sign_in { SignInForm }

pub view Welcome() {
  <main class="welcome">
    <div class="stack">
      <Desert/>
      <hgroup>
        <h1>"Water for the Mirrors"</h1>
        <p>
          "Haul washing water to the solar plant. See which days the tank needs it, and offer a load at your own price."
        </p>
      </hgroup>
    </div>
    <SignInForm/>
  </main>
}

// A row of mirrors, the tank, and a tanker on its way.
view Desert() {
  <svg viewBox="0 0 400 190" aria-hidden="true">
    <rect width="400" height="190" fill="#fdeccd"/>
    <circle cx="78" cy="56" r="26" fill="#f5b03e"/>
    <path d="M0 122 Q90 84 190 116 T400 100 V190 H0Z" fill="#f0cf9a"/>
    <rect y="150" width="400" height="40" fill="#dfb171"/>
    for x in [26, 64, 102, 140] {
      <line x1="{x}" y1="134" x2="{x}" y2="154" stroke="#6b5a45" stroke-width="3"/>
      <polygon
        points="{x - 17},142 {x - 7},120 {x + 17},120 {x + 7},142"
        fill="#bfe2f5"
        stroke="#0b6fa4"
      />
    }
    <rect x="184" y="78" width="68" height="76" rx="5" fill="#fffaf0"/>
    <path d="M184 114 Q201 106 218 114 T252 114 V154 H184Z" fill="#4aa6d8"/>
    <rect
      x="184"
      y="78"
      width="68"
      height="76"
      rx="5"
      fill="none"
      stroke="#6b5a45"
      stroke-width="3"
    />
    <rect x="308" y="132" width="68" height="26" rx="13" fill="#0b6fa4"/>
    <path d="M282 162 V148 L290 136 H305 V157 H376 V162Z" fill="#fffaf0"/>
    for x in [294, 346, 363] { <circle cx="{x}" cy="164" r="7" fill="#43382b"/> }
  </svg>
}
