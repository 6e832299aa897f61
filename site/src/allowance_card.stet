// How many bookings the reader may hold, and why.
import icons { Icon }
import ../../share/policy { most_bookings, short_notice_hours, strike_days }
import ../../src/allowance { Allowance }

// Puts `children` in the main column, and the allowance and the house rules beside them.
pub view WithAllowance(allowance: Allowance, children: view()) {
  <div class="with-allowance">
    <AllowanceCard allowance={allowance}/>
    <div class="main stack">children()</div>
    <HouseRules/>
  </div>
}

view AllowanceCard(allowance: Allowance) {
  <aside class="allowance" aria-label="Your bookings">
    <p class="count">
      "You hold {allowance.held} of {allowance.limit.with_noun("booking", "bookings")}"
    </p>
    <div class="slots" aria-hidden="true">
      for slot in 0..most_bookings {
        if slot < allowance.held {
          <span class="slot held"><Icon name={icons.check}/></span>
        } else if slot < allowance.limit {
          <span class="slot free"></span>
        } else {
          <span class="slot locked"><Icon name={icons.lock}/></span>
        }
      }
    </div>
    <p class="reason">
      if allowance.strikes == 0 {
        "You have no recent strikes."
      } else {
        "You have "
        <a href="/mine">{allowance.strikes.with_noun("recent strike", "recent strikes")}</a>
        "."
      }
      if allowance.held >= allowance.limit { " You can't book any more for now." }
    </p>
  </aside>
}

view HouseRules() {
  <aside class="house-rules" aria-label="How it works">
    <h2>"How it works"</h2>
    <ul>
      <li>"Cancel by the deadline, and it never counts against you."</li>
      <li>
        "Cancel later, and it's only a strike if a place goes unused. Each replacement who comes forgives one person, earliest first."
      </li>
      <li>"Not turning up is a strike."</li>
      <li>
        "A place from the waiting list never counts against you if it comes less than {short_notice_hours} hours before the class, unless you had canceled late."
      </li>
      <li>
        "You can hold {most_bookings} bookings, counting waiting lists. Each strike takes one away for {strike_days} days, but you always keep one."
      </li>
      <li>"Only you and that class's instructor can see a strike."</li>
    </ul>
  </aside>
}
