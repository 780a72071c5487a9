name,role,on,material,purpose,dirt,bin,picture,note
Yoghurt cup,body,,plastic,packaging,a_bit_dirty,yellow,cup,Scraped out is clean enough. There is no need to rinse it.
Yoghurt foil,lid,Yoghurt cup,metal,packaging,a_bit_dirty,yellow,foil_lid,"Pull it right off, so that the sorting plant can tell it from the cup."
Yoghurt sleeve,sleeve,Yoghurt cup,paper,packaging,clean,blue,band,Plain card that tears off is paper.
Shampoo bottle,body,,plastic,packaging,a_bit_dirty,yellow,squeeze_bottle,Empty plastic packaging goes in yellow.
Shampoo cap,lid,Shampoo bottle,plastic,packaging,clean,yellow,cap,"It is a different plastic, so it travels by itself."
Margarine tub,body,,plastic,packaging,very_dirty,yellow,tub,Grease is fine in yellow as long as the tub is empty.
Margarine lid,lid,Margarine tub,plastic,packaging,a_bit_dirty,yellow,flat_lid,A lid is packaging too.
Crisp bag,body,,plastic,packaging,a_bit_dirty,yellow,crisp_bag,"Shiny inside or not, it is packaging."
Toothpaste tube,body,,plastic,packaging,a_bit_dirty,yellow,tube,"The tube is packaging, unlike the brush beside it."
Grape punnet,body,,plastic,packaging,clean,yellow,tray,Trays and punnets go in yellow. Don't stack them.
Carrier bag,body,,plastic,packaging,clean,yellow,carrier_bag,A bag from a shop counts as packaging.
Deposit water bottle,body,,plastic,packaging,clean,take_back,water_bottle,It has the Pfand logo. The supermarket gives you 25 cents for it.
Toothbrush,body,,plastic,hygiene,a_bit_dirty,black,toothbrush,"The yellow bin is for packaging, and a toothbrush never packed anything."
Rubber duck,body,,plastic,household,clean,black,duck,"Toys aren't packaging, whatever they are made of."
Cracked bucket,body,,plastic,household,clean,black,bucket,"You bought the bucket itself, so it isn't packaging."
Washing-up sponge,body,,plastic,household,very_dirty,black,sponge,"It is plastic foam, but it isn't packaging."
Dried-up pen,body,,plastic,stationery,clean,black,pen,A pen isn't packaging. The blister pack that it came in was.
Broken hair dryer,body,,plastic,electrical,clean,take_back,hair_dryer,Anything with a plug goes back to a shop or to the recycling yard.
Newspaper,body,,paper,stationery,clean,blue,newspaper,"Clean, dry paper becomes new paper."
Magazine,body,,paper,stationery,clean,blue,magazine,Glossy pages and staples are fine in blue.
Magazine wrapper,sleeve,Magazine,plastic,packaging,clean,yellow,film,The film is plastic packaging.
Envelope,body,,paper,stationery,clean,blue,envelope,Even the little window may stay in.
Cereal box,body,,paper,packaging,clean,blue,cereal_box,Cardboard packaging goes with the paper. Fold it flat.
Parcel box,body,,paper,packaging,clean,blue,parcel,"Flatten it, or the bin is full by Tuesday."
Egg box,body,,paper,packaging,clean,blue,egg_box,A clean egg box is cardboard.
Empty toilet roll,body,,paper,hygiene,clean,blue,paper_roll,The core is clean cardboard.
Greasy pizza box,body,,paper,packaging,very_dirty,black,pizza_box,Grease and cheese spoil the paper around them.
Used tissue,body,,paper,hygiene,very_dirty,black,tissue,"Tissues are made to survive water, so a paper mill can't pulp them."
Till receipt,body,,paper,stationery,clean,black,receipt,White thermal paper has a coating that must stay out of new paper.
Milk carton,body,,paper,packaging,a_bit_dirty,yellow,milk_carton,"It feels like card, but it is lined with plastic."
Milk carton cap,lid,Milk carton,plastic,packaging,clean,yellow,cap,The cap is plastic packaging.
Takeaway coffee cup,body,,paper,packaging,a_bit_dirty,yellow,coffee_cup,A plastic lining keeps the coffee in and the cup out of blue.
Coffee cup lid,lid,Takeaway coffee cup,plastic,packaging,a_bit_dirty,yellow,coffee_lid,The lid is plastic packaging.
Coffee cup sleeve,sleeve,Takeaway coffee cup,paper,packaging,clean,blue,band,"The sleeve has no lining, so it is plain card."
Used coffee filter,body,,paper,leftover,very_dirty,brown,coffee_filter,The filter rots along with the grounds.
Jam jar,body,,glass,packaging,a_bit_dirty,glass,jar,Empty jars go to the glass bank. Not on Sundays: it is loud.
Jam jar lid,lid,Jam jar,metal,packaging,a_bit_dirty,yellow,flat_lid,Metal lids go in yellow.
Honey jar,body,,glass,packaging,very_dirty,glass,jar,Sticky is fine. The furnace takes care of it.
Honey jar lid,lid,Honey jar,plastic,packaging,a_bit_dirty,yellow,flat_lid,Plastic lids go in yellow.
Wine bottle,body,,glass,packaging,clean,glass,wine_bottle,"It has no deposit, so it goes to the glass bank, by colour."
Wine screw cap,lid,Wine bottle,metal,packaging,clean,yellow,cap,Aluminium caps go in yellow.
Olive oil bottle,body,,glass,packaging,very_dirty,glass,wine_bottle,"Let it drip out, and don't rinse it."
Deposit beer bottle,body,,glass,packaging,clean,take_back,beer_bottle,It gets washed and refilled. The shop gives you 8 cents for it.
Crown cap,lid,Deposit beer bottle,metal,packaging,clean,yellow,crown_cap,"It is small, but a magnet will find it."
Chipped drinking glass,body,,glass,household,clean,black,drinking_glass,It melts differently from bottle glass and spoils the batch.
Dead LED bulb,body,,glass,electrical,clean,take_back,bulb,There are electronics inside. Drugstores have a box for bulbs.
Tomato tin,body,,metal,packaging,a_bit_dirty,yellow,tin,Yellow takes metal packaging as well as plastic.
Tomato tin label,sleeve,Tomato tin,paper,packaging,clean,blue,paper_label,A label that comes off cleanly is paper.
Empty deodorant can,body,,metal,packaging,clean,yellow,spray_can,A spray can goes in yellow once it is quite empty.
Cat food tray,body,,metal,packaging,very_dirty,yellow,tray,"It may smell, but it is still metal packaging."
Deposit cola can,body,,metal,packaging,clean,take_back,drink_can,"It is worth 25 cents, so don't crush it."
Burnt frying pan,body,,metal,household,very_dirty,take_back,pan,A pan isn't packaging. The recycling yard wants it as scrap metal.
Flat battery,body,,metal,electrical,clean,take_back,battery,Batteries start fires in bin lorries. Shops that sell them take them back.
Banana peel,body,,organic,leftover,a_bit_dirty,brown,banana_peel,Peel becomes compost. Pick the sticker off.
Apple core,body,,organic,leftover,a_bit_dirty,brown,apple_core,Fruit scraps become compost.
Eggshells,body,,organic,leftover,a_bit_dirty,brown,eggshells,The brown bin takes eggshells.
Mouldy cucumber,body,,organic,leftover,very_dirty,brown,cucumber,"Mould is welcome in brown, but plastic never is."
Cucumber film,sleeve,Mouldy cucumber,plastic,packaging,a_bit_dirty,yellow,film,"Film doesn't rot, so keep it out of brown."
Wilted tulips,body,,organic,leftover,clean,brown,flowers,Cut flowers become compost.
Broken mug,body,,ceramic,household,clean,black,mug,One piece of china can spoil a whole load of glass.
Varnished wooden spoon,body,,wood,household,a_bit_dirty,black,spoon,Varnish doesn't belong in compost.
Outgrown T-shirt,body,,fabric,household,clean,take_back,shirt,Clean clothes go to the clothing bank.
