import ./tunes { Preset }

// The names that tunes get if they want these, with commas between them.
fn names_for(wanted: Str) -> Text {
  offers = wanted.split(',').list()
  listed = Menu(List.filled_by(offers.size, i => Offer {
    entry: Entry { title: "{i}", original: Preset.gallop.tune() },
    name: offers[i],
  }))

  listed.offers.map(offer => offer.name).join(",")
}

test names_for {
  "Shared tune,Shared tune,Shared tune"   => "Shared tune,Shared tune 2,Shared tune 3"
  "Shared tune 2,Shared tune"             => "Shared tune 2,Shared tune"
  "Shared tune,Shared tune,Shared tune 2" => "Shared tune,Shared tune 3,Shared tune 2"
  "Invention 1,Invention 1,Invention 2"   => "Invention 1,Invention 3,Invention 2"
}
