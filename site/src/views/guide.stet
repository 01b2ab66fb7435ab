// How to read the pictures, and what they leave out.
pub view Guide() {
  <footer>
    <div>
      <h3>"The hourglass"</h3>
      <p>
        "Each thin row is a day, from midnight to midnight, and the year runs down from summer to summer. "
        "Gold is daylight, and the steps in its edge are the clock changes. "
        "Work is a blind, and the light between its slats is your days off. "
        "A break is a gap down the blind."
      </p>
    </div>
    <div>
      <h3>"The jars"</h3>
      <p>
        "What gets past sleep and work pours into a jar for each month. "
        "All the jars are one size, and a full one means that the sun was up whenever you were free. "
        "If a shift changes a jar, a red line marks its usual level."
      </p>
    </div>
    <div>
      <h3>"The small print"</h3>
      <p>
        "Sun here means that the sun is above a flat horizon. Twilight counts as dark, and clouds "
        "and mountains aren't counted at all, so take the times as close and not exact. "
        "Shifts are tried every 15 minutes. "
        "A workday's length is by the clock, as a roster's is, even across a clock change. "
        "Both hourglasses show one calendar year, so a northern one joins that year's December to its January. "
        "A run of days with no free sun may carry on into next year."
      </p>
    </div>
  </footer>
}
