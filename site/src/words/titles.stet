// What the page calls an ear.
import ../rules/ear { Ear }
import ../rules/keepsake
import ../rules/names { GivenName }
import ../rules/nicknames { Nicknames }

pub fn of_ear(ear: Ear, nicknames: Nicknames) -> Text {
  if ear == keepsake.last_ear { return "Gran’s last ear" }
  fathers = ear.cross.pollen.map(it => it.father.name)
  of_cross(ear.cross.mother.name, fathers, ear.was_bagged, nicknames)
}

pub fn of_cross(
  mother: GivenName,
  fathers: [GivenName],
  was_bagged: Bool,
  nicknames: Nicknames,
) -> Text {
  name = nicknames.name_of(mother)
  if not was_bagged { return "{name}, open to the wind" }
  match fathers {
    [] => "{name}, bare"
    [only] => if only == mother { "{name} × itself" } else { "{name} × {nicknames.name_of(only)}" }
    else => "{name} × {fathers.size} plants"
  }
}
