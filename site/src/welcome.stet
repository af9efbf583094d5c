// What a visitor sees: what the desk does, and the way in.
import ./sign_in { SignInForm }

pub view Welcome() {
  <main>
    <div class="pitch">
      <h1>"When will my sidewalk return?"</h1>
      <p>
        "If our water crew left a patch in your sidewalk, driveway or lawn, tell us here. You'll get a date, and the reason for any wait."
      </p>
    </div>
    <div class="way-in"><SignInForm/></div>
    <div class="stack">
      <StreetDrawing/>
      <ul>
        <li>
          <strong>"Fixed once"</strong>
          "If we're about to dig there again, we wait until the soil has settled."
        </li>
        <li><strong>"No endless wait"</strong>"Digs can't hold a repair past its deadline."</li>
        <li>
          <strong>"Hazards first"</strong>"If someone could get hurt, it doesn't wait for any dig."
        </li>
      </ul>
    </div>
  </main>
}

// A sidewalk in cross-section, with a filled trench over the water main.
view StreetDrawing() {
  <svg viewBox="0 0 600 220" aria-hidden="true">
    <rect width="600" height="220" fill="#dcecf7"/>
    <circle cx="540" cy="38" r="18" fill="#f9d67a"/>
    <path d="M60 130V72h110v58z" fill="#fdfaf3"/>
    <path d="M48 74l67-46 67 46z" fill="#155e9c"/>
    <path d="M78 130V90h24v40z" fill="#b5532a"/>
    <path d="M122 88h32v24h-32z" fill="#a9cfe8"/>
    <path d="M466 130V84h8v46z" fill="#7b5734"/>
    <circle cx="470" cy="70" r="30" fill="#4f9d69"/>
    <circle cx="448" cy="84" r="18" fill="#5fae78"/>
    <rect y="122" width="600" height="10" fill="#7cbd84"/>
    <rect y="132" width="600" height="88" fill="#b98a55"/>
    <path d="M0 139h600" stroke="#e4e1da" stroke-width="14" stroke-dasharray="64 2"/>
    <path d="M264 146h130l-22 74h-86z" fill="#8f6539"/>
    <path d="M262 132q67 8 134 0v14q-67 8-134 0z" fill="#4a4a4f"/>
    <path d="M0 192h600" stroke="#155e9c" stroke-width="16"/>
    <rect x="308" y="180" width="42" height="24" rx="4" fill="#6fb1e0"/>
    <path d="M324 80h10l14 50h7v6h-52v-6h7z" fill="#e2680f"/>
    <path d="M319 98h20l3.4 12h-26.8z" fill="#ffffff"/>
  </svg>
}
