import ../law/cases { Side }
import ../law/findings { Standing }

// Stands for one ruling. Its shape and color give the side, and it's filled if it binds.
pub view Symbol(side: Side, standing: Standing) {
  <svg class="symbol for-{side.name} is-{standing.name}" viewBox="0 0 16 16" aria-hidden="true">
    if standing == :undermined {
      <path d="M3.5 3.5l9 9m0-9l-9 9"/>
    } else if side == :tenant {
      <circle cx="8" cy="8" r="5.5"/>
    } else {
      <path d="M8 1.5L14.5 8L8 14.5L1.5 8z"/>
    }
  </svg>
}
