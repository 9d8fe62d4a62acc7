import icons { Icon }

pub const meaning = "Includes an extra"

// Goes beside a total that includes an extra.
pub view ExtraMark() {
  <span class="extra-mark" role="img" aria-label={meaning} title={meaning}>
    <Icon name={icons.circle_plus}/>
  </span>
}
