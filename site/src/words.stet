// How the screens write their values.
import locale
import ../../src/roles { Role }

pub fn ml(volume: Int) -> Text { "{locale.number(volume)} mL" }

pub table role(role: Role) -> Str {
  :researcher  => "Researcher"
  :field_staff => "Field staff"
  :manager     => "Lab manager"
}
