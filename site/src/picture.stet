// The drawings that a caretaker can choose for a part, which are in views/art/.

pub const ground = 96.0

// Any object may have a lid and a sleeve, so each drawing says where they sit, in hundredths of its
// size. A lid is centred at the height `mouth` and is `neck` wide. A sleeve is centred at the
// height `waist`, and is `girth` wide and `belt` high.
pub table Picture | label: Str       | mouth: F64 | neck: F64 | waist: F64 | girth: F64 | belt: F64 {
  cup             | "Cup"            | 31.0       | 68.0      | 64.0       | 54.0       | 34.0
  coffee_cup      | "Coffee cup"     | 22.0       | 56.0      | 57.0       | 48.0       | 30.0
  tub             | "Tub"            | 51.0       | 82.0      | 76.0       | 72.0       | 26.0
  tray            | "Tray"           | 63.0       | 90.0      | 79.0       | 76.0       | 20.0
  jar             | "Jar"            | 34.0       | 44.0      | 67.0       | 55.0       | 32.0
  wine_bottle     | "Wine bottle"    | 12.0       | 13.0      | 71.0       | 29.0       | 28.0
  beer_bottle     | "Beer bottle"    | 13.0       | 13.0      | 71.0       | 29.0       | 32.0
  water_bottle    | "Water bottle"   | 9.0        | 16.0      | 52.0       | 35.0       | 22.0
  squeeze_bottle  | "Squeeze bottle" | 19.0       | 20.0      | 64.0       | 41.0       | 38.0
  tube            | "Tube"           | 19.0       | 16.0      | 56.0       | 33.0       | 28.0
  tin             | "Tin"            | 38.0       | 50.0      | 69.0       | 49.0       | 40.0
  drink_can       | "Drink can"      | 23.0       | 38.0      | 60.0       | 41.0       | 44.0
  spray_can       | "Spray can"      | 22.0       | 32.0      | 64.0       | 31.0       | 44.0
  milk_carton     | "Milk carton"    | 28.0       | 14.0      | 62.0       | 43.0       | 34.0
  cereal_box      | "Cereal box"     | 16.0       | 56.0      | 58.0       | 60.0       | 44.0
  parcel          | "Parcel"         | 38.0       | 70.0      | 72.0       | 80.0       | 32.0
  pizza_box       | "Pizza box"      | 18.0       | 66.0      | 70.0       | 70.0       | 30.0
  egg_box         | "Egg box"        | 49.0       | 68.0      | 68.0       | 40.0       | 38.0
  crisp_bag       | "Crisp bag"      | 21.0       | 58.0      | 60.0       | 58.0       | 34.0
  carrier_bag     | "Carrier bag"    | 38.0       | 30.0      | 68.0       | 64.0       | 34.0
  newspaper       | "Newspaper"      | 27.0       | 40.0      | 62.0       | 84.0       | 34.0
  magazine        | "Magazine"       | 17.0       | 40.0      | 55.0       | 64.0       | 82.0
  envelope        | "Envelope"       | 43.0       | 40.0      | 70.0       | 40.0       | 54.0
  receipt         | "Receipt"        | 13.0       | 40.0      | 56.0       | 44.0       | 30.0
  pen             | "Pen"            | 30.0       | 16.0      | 54.0       | 30.0       | 22.0
  paper_roll      | "Paper roll"     | 30.0       | 38.0      | 66.0       | 36.0       | 34.0
  tissue          | "Tissue"         | 43.0       | 30.0      | 68.0       | 62.0       | 26.0
  toothbrush      | "Toothbrush"     | 30.0       | 16.0      | 50.0       | 30.0       | 22.0
  sponge          | "Sponge"         | 50.0       | 40.0      | 74.0       | 40.0       | 46.0
  bucket          | "Bucket"         | 39.0       | 72.0      | 68.0       | 58.0       | 28.0
  duck            | "Duck"           | 26.0       | 20.0      | 74.0       | 62.0       | 24.0
  pan             | "Pan"            | 56.0       | 66.0      | 72.0       | 60.0       | 24.0
  mug             | "Mug"            | 41.0       | 56.0      | 70.0       | 58.0       | 28.0
  drinking_glass  | "Drinking glass" | 29.0       | 48.0      | 60.0       | 42.0       | 28.0
  spoon           | "Spoon"          | 30.0       | 16.0      | 46.0       | 26.0       | 22.0
  shirt           | "T-shirt"        | 30.0       | 24.0      | 70.0       | 48.0       | 28.0
  hair_dryer      | "Hair dryer"     | 23.0       | 20.0      | 40.0       | 34.0       | 34.0
  bulb            | "Light bulb"     | 17.0       | 24.0      | 46.0       | 52.0       | 26.0
  battery         | "Battery"        | 30.0       | 16.0      | 68.0       | 30.0       | 34.0
  banana_peel     | "Banana peel"    | 31.0       | 14.0      | 64.0       | 32.0       | 22.0
  apple_core      | "Apple core"     | 37.0       | 20.0      | 64.0       | 30.0       | 22.0
  eggshells       | "Eggshells"      | 56.0       | 30.0      | 74.0       | 76.0       | 20.0
  cucumber        | "Cucumber"       | 12.0       | 16.0      | 52.0       | 32.0       | 88.0
  flowers         | "Flowers"        | 30.0       | 16.0      | 72.0       | 36.0       | 40.0
  coffee_filter   | "Coffee filter"  | 42.0       | 60.0      | 68.0       | 54.0       | 24.0
  lump            | "Something else" | 29.0       | 30.0      | 70.0       | 62.0       | 26.0
  cap             | "Screw cap"      | 28.0       | 30.0      | 48.0       | 62.0       | 24.0
  crown_cap       | "Crown cap"      | 34.0       | 30.0      | 44.0       | 62.0       | 20.0
  flat_lid        | "Flat lid"       | 44.0       | 30.0      | 40.0       | 62.0       | 12.0
  foil_lid        | "Foil lid"       | 44.0       | 30.0      | 38.0       | 62.0       | 12.0
  coffee_lid      | "Coffee lid"     | 40.0       | 30.0      | 40.0       | 62.0       | 12.0
  band            | "Card sleeve"    | 25.0       | 30.0      | 50.0       | 62.0       | 30.0
  paper_label     | "Paper label"    | 27.0       | 30.0      | 50.0       | 62.0       | 30.0
  film            | "Film"           | 25.0       | 30.0      | 50.0       | 62.0       | 30.0
}

// The height of a drawing's lowest edge. Lids and sleeves are drawn around the centre instead of
// standing on the ground.
pub table foot(picture: Picture) -> F64 {
  :cap or :band or :paper_label or :film => 75.0
  :crown_cap                             => 66.0
  :flat_lid                              => 60.0
  :foil_lid or :coffee_lid               => 56.0
  else                                   => ground
}
