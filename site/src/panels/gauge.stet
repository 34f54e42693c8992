// A labeled bar for a number from 0 to 100.
pub view Gauge(label: Str, amount: Int, color: Literal, ...div) {
  <div class="gauge" ...>
    <span>{label}</span>
    <div
      class="track"
      role="meter"
      aria-label={label}
      aria-valuenow={amount}
      aria-valuemin="0"
      aria-valuemax="100"
    >
      <div class="fill" style.width="{amount}%" style.background-color={color}></div>
    </div>
    <b>{amount}</b>
  </div>
}
