// The wizard stands on the origin, and is about 230 units tall.

pub view Wizard(is_cross: Bool = false) {
  <g class="inked">
    <path d="M58 0V-158c-2-26 26-24 20-6" fill="none" stroke="#b97a48" stroke-width="7"/>
    <path d="M-24-132H24L56-104l-6 18l-20-10L46 0H-46L-34-66L-48-76Z" fill="#5a62d6"/>
    <circle cx="57" cy="-96" r="8" fill="#f3c39b"/>
    <circle cy="-144" r="23" fill="#f3c39b"/>
    <path d="M-24-148Q-38-90 2-52Q36-94 24-148Q16-130 0-136Q-16-130-24-148Z" fill="#f4f1ff"/>
    <path d="M-9-149v1M9-149v1" stroke-width="4.5"/>
    <ellipse cy="-138" rx="6" ry="6.5" fill="#ec9c86"/>
    <path d="M-25-168Q-12-216 6-232Q24-230 36-212Q22-218 14-212L25-168Z" fill="#5a62d6"/>
    <ellipse cy="-168" rx="44" ry="7" fill="#474dbd"/>
    if is_cross {
      <path d="M-17-159l13 5M17-159l-13 5M-8-119q8-9 16 0" fill="none" stroke-width="3"/>
    } else {
      <path d="M-9-125q9 11 18 0" fill="none" stroke-width="3"/>
    }
    <path
      d="M0-198v12M-6-192H6M-22-36v10M-27-31h10M20-24v10M15-19h10"
      stroke="#ffd35c"
      stroke-width="3"
    />
  </g>
}
