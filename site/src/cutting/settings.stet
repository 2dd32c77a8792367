// What the keeper chooses before cutting, and the true size that it gives the suit.
import json { Json }
import ../shapes/curves { Bounds }
import ../shapes/suit

pub const min_face_height_cm = 90
pub const max_face_height_cm = 180
pub type FaceHeight = Int where min_face_height_cm <= it <= max_face_height_cm

pub const min_allowance_mm = 10
pub const max_allowance_mm = 30
pub type Allowance = Int where min_allowance_mm <= it <= max_allowance_mm

pub const min_cloth_width_cm = 110
pub const max_cloth_width_cm = 180
pub type ClothWidth = Int where min_cloth_width_cm <= it <= max_cloth_width_cm

pub data Settings {
  face_height_cm: FaceHeight = 150,  // From the bottom of the legs to the middle of the face hole.
  allowance_mm: Allowance = 15,
  cloth_width_cm: ClothWidth = 150,
}

pub Settings is Json

const suit_bounds = Bounds.around(suit.outline)

pub fn Settings.mm_per_pixel(self) -> F64 {
  F64(@face_height_cm * 10) / (suit_bounds.high.y - suit.face_center.y)
}

pub fn Settings.suit_height_cm(self) -> Int { @nearest_cm(suit_bounds.size().y) }
pub fn Settings.suit_length_cm(self) -> Int { @nearest_cm(suit_bounds.size().x) }

fn Settings.nearest_cm(self, pixels: F64) -> Int {
  (pixels * @mm_per_pixel() / 10.0).round().to_int() else panic("the suit has a size")
}
