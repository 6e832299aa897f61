// One class in a list.
import locale
import ../../src/listing { Listing }

pub view ClassCard(listing: Listing) {
  live details = listing.details

  <li class="class-card card">
    <p class="time">
      <strong>{locale.moment_time(@details.starts_at)}</strong>
      <small>"{@details.minutes} min"</small>
    </p>
    <div class="about">
      <h3>{@details.title}</h3>
      <p class="muted">"{@details.location} · with {listing.instructor}"</p>
    </div>
  </li>
}
