// The words that the page uses for gloves, things and rules.
import ./rules/acts { Hand }
import ./rules/site_rules { Remedy, Role }

pub table glove_name(hand: Hand) -> Str {
  :left  => "Left glove"
  :right => "Right glove"
}

pub table role_title(role: Role) -> Str {
  :change_after => "Change gloves after"
  :clean_after  => "Clean gloves after"
  :product      => "Product"
  :tool         => "Tool"
  :shared       => "Shared surface"
}

pub table glove_state(load: Remedy?) -> Str {
  none          => "Clear"
  some(:clean)  => "Needs cleaning"
  some(:change) => "Needs changing"
}
