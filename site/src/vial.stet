// A drawing of a sample vial.

// How deeply the liquid is tinted at a level, from 1.0 at the strongest to a trace at the faintest.
pub fn tint(level: Int, levels: Int) -> F64 { 1.0 - 0.85 * F64(level - 1) / F64(levels - 1) }

// It's only a picture, so whatever draws one with a code has to give that code in words too.
pub view Vial(code: Str = "", strength: F64 = 1.0) {
  <svg class="vial" viewBox="0 0 60 120" aria-hidden="true">
    <path
      class="glass"
      d="M20 20v6c0 6-13 6-13 16v66a9 9 0 0 0 9 9h28a9 9 0 0 0 9-9V42c0-10-13-10-13-16v-6z"
    />
    <path class="liquid" d="M10 48h40v60a6 6 0 0 1-6 6H16a6 6 0 0 1-6-6z" opacity="{strength}"/>
    <path class="shine" d="M15 44v62"/>
    <rect class="cap" x="15" y="2" width="30" height="19" rx="3"/>
    <path class="ridges" d="M21 6v11M27 6v11M33 6v11M39 6v11"/>
    if not code.is_empty() {
      <rect class="label" x="7" y="66" width="46" height="28"/>
      <text x="30" y="80.5" class.long={code.size > 4}>{code}</text>
    }
  </svg>
}
