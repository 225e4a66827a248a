import ../../share/freshness { Freshness }

table label_of(freshness: Freshness) -> Str {
  :fresh       => "Fresh"
  :aging       => "Aging"
  :expired     => "Expired"
  :unconfirmed => "Unconfirmed"
  :doubtful    => "Doubtful"
}

table tone_of(freshness: Freshness) -> Literal {
  :fresh                => "success"
  :aging                => "warning"
  :expired or :doubtful => "danger"
  :unconfirmed          => "hue-1"
}

// It reads "Aging", or with a subject, "Hours aging".
pub view FreshnessBadge(freshness: Freshness, subject: Str? = none) {
  <span class="badge freshness {tone_of(freshness)}">
    if subject is some(name) { "{name} {freshness.name}" } else { "{label_of(freshness)}" }
  </span>
}
