// A show's rosette. With no medal, it's the outline of one that's still to be won.
import ../rules/shows { Medal }

pub view Rosette(medal: Medal?) {
  <svg
    class="rosette {medal?.name else "unwon"}"
    viewBox="-50 -48 100 132"
    role="img"
    aria-label={if medal is some(won) { "{won.title} rosette" } else { "No rosette" }}
  >
    <path class="ribbon" d="M-22 20L-34 78-18 69-8 82 2 24ZM22 20L34 78 18 69 8 82-2 24Z"/>
    for pleat in 0..16 {
      <ellipse class="pleat" cy="-32" rx="9" ry="13" transform="rotate({F64(pleat) * 22.5})"/>
    }
    <circle class="button" r="26"/>
    <text y="7">
      {match medal {
        some(:gold) => "1st"
        some(:silver) => "2nd"
        some(:bronze) => "3rd"
        none => "?"
      }}
    </text>
  </svg>
}
