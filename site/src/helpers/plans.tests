// Laying the pieces out on cloth.
import ../cutting/plan { Plan, plan_for }
import ../cutting/settings { Settings }

pub fn chosen(face_height_cm: Int, allowance_mm: Int, cloth_width_cm: Int) -> Settings {
  Settings { face_height_cm, allowance_mm, cloth_width_cm }
}

pub fn laid_out(settings: Settings) -> Plan {
  :laid_out(plan) = plan_for(settings) else panic("a piece is too wide")
  plan
}

// Where the cloth is too narrow, this takes the width that's advised.
pub fn laid_out_somehow(settings: Settings) -> Plan {
  match plan_for(settings) {
    :laid_out(plan) => plan
    :too_wide(_, cloth_width_cm) => {
      expect plan_for(Settings { ..settings, cloth_width_cm: cloth_width_cm - 1 })
        is :too_wide(_, _)
      laid_out(Settings { ..settings, cloth_width_cm })
    }
  }
}
