// What a visitor sees beside the form for signing in.
import ./sign_in { SignInForm }

pub view Welcome() {
  <div class="welcome">
    <div class="sky">
      <Sonde/>
      <h1>"The Launch Log Shorthand"</h1>
      <p>
        "The station's code book. It spells out run-together remarks, and catches a new code that would make an old one ambiguous."
      </p>
      <p class="example">
        for (letters, meaning) in example key letters {
          <span><code>{letters}</code>{meaning}</span>
        }
      </p>
    </div>
    <SignInForm/>
  </div>
}

const example: List<(Text, Text)> = [
  ("GW", "gusty wind"), ("BLN", "balloon"), ("BST", "burst early"),
]

// A balloon, with its parachute and its instruments hanging under it.
pub view Sonde(...svg) {
  <svg class="sonde" viewBox="0 0 60 170" aria-hidden="true" ...>
    <path
      d="M30 2C14 2 4 14 4 29c0 17 15 30 23 36l-1 5h8l-1-5c8-6 23-19 23-36C56 14 46 2 30 2Z"
      fill="#fdf6e7"
    />
    <path
      d="M13 27c1-8 6-14 13-16"
      fill="none"
      stroke="white"
      stroke-width="3"
      stroke-linecap="round"
    />
    <path d="M30 70v80" stroke="#dbe7f7"/>
    <path d="M30 88l5 22H25Z" fill="#f59a3c"/>
    <rect x="24" y="150" width="12" height="15" rx="2" fill="white"/>
  </svg>
}
