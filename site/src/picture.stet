// The drawings that a caretaker can choose for a part.

pub type Picture =
  | cup
  | coffee_cup
  | tub
  | tray
  | jar
  | wine_bottle
  | beer_bottle
  | water_bottle
  | squeeze_bottle
  | tube
  | tin
  | drink_can
  | spray_can
  | milk_carton
  | cereal_box
  | parcel
  | pizza_box
  | egg_box
  | crisp_bag
  | carrier_bag
  | newspaper
  | magazine
  | envelope
  | receipt
  | pen
  | paper_roll
  | tissue
  | toothbrush
  | sponge
  | bucket
  | duck
  | pan
  | mug
  | drinking_glass
  | spoon
  | shirt
  | hair_dryer
  | bulb
  | battery
  | banana_peel
  | apple_core
  | eggshells
  | cucumber
  | flowers
  | coffee_filter
  | lump
  | cap
  | crown_cap
  | flat_lid
  | foil_lid
  | coffee_lid
  | band
  | label
  | film
