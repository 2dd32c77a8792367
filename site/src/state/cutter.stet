// The settings for cutting the suit out. They're kept apart from the design and its history.
import storage
import ../cutting/settings { Allowance, ClothWidth, FaceHeight, Settings }

live saved = storage.slot("cutting", Settings {})

pub live chosen = @saved.value

pub fn set_face_height(cm: FaceHeight) { @saved.change(it => it.face_height_cm = cm) }
pub fn set_allowance(mm: Allowance) { @saved.change(it => it.allowance_mm = mm) }
pub fn set_cloth_width(cm: ClothWidth) { @saved.change(it => it.cloth_width_cm = cm) }
