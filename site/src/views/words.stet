// What the page says about the toys and the chain.
import ../rules/chain { Grip, Refusal }
import ../rules/drive { Drive, Outcome, Stall, crank, teeth_needed }
import ../rules/sprocket { Role, Toy }
import ../state/game { Loss, Place }

pub table heading(place: Place) -> Text {
  :numbered(number) => "Window {number}"
  :bench            => "Workshop"
}

// `par` is the shopkeeper's count, and the bench has none.
pub fn verdict(links: Int, par: Int?) -> Text {
  count = par else return "Share it, or try for fewer links."
  if links > count {
    "The shopkeeper can do it in {count} links. Match that for a star."
  } else if links == count {
    "That's as short as the shopkeeper's own chain."
  } else {
    "That beats the shopkeeper, who needed {count} links."
  }
}

pub table title(toy: Toy) -> Str {
  :drummer => "Drummer"
  :teapot  => "Teapot"
  :train   => "Train"
  :hen     => "Hen"
  :rocket  => "Rocket"
  :snowman => "Snowman"
  :whale   => "Whale"
  :clock   => "Owl"
}

pub fn doing(toy: Toy, outcome: Outcome, grip: Grip?) -> Text {
  match outcome {
    :right => acts(toy).0
    :backward => acts(toy).1
    :skipping => "skips, on {grip?.teeth else 0} of {teeth_needed} teeth"
    :idle => if grip is none { "isn't on the chain" } else { "stands still" }
  }
}

// What's wrong with a sprocket, if anything, in few enough words to go on it.
pub fn fault(transmission: Drive, sprocket: Int, role: Role) -> Str? {
  match role {
    :idler => none
    :crank => if transmission.motion(sprocket) == :skips { "skipping" } else { none }
    :toy(_, wants) => match transmission.outcome(sprocket, wants) {
      :right => none
      :backward => "backward"
      :skipping => "skipping"
      :idle => if transmission.grip(sprocket) is none { "no chain" } else { "still" }
    }
  }
}

// What a toy does forward, and then backward.
table acts(toy: Toy) -> (Str, Str) {
  :drummer => ("marches on", "marches backward")
  :teapot  => ("pours the tea", "unpours the tea")
  :train   => ("steams ahead", "swallows its smoke")
  :hen     => ("lays her eggs", "takes her eggs back")
  :rocket  => ("lifts off", "falls tail first")
  :snowman => ("sees the snow fall", "sees it snow upward")
  :whale   => ("spouts", "inhales its spout")
  :clock   => ("keeps time", "heads for yesterday")
}

pub table refused(refusal: Refusal) -> Str {
  :hooks_too_little => "That loop fell off. It has to go around two sprockets or more."
  :tangled(_)       => "Pulled tight, that loop would run into itself at the red ring."
  :jumped           => "That loop wouldn't stay on. Try sketching it again."
}

pub table lost(loss: Loss) -> Str {
  :chain    => "The chain saved here no longer fits, so it was left off."
  :progress => "Your saved progress couldn't be read, so the shop starts afresh."
  :bench    => "Your bench couldn't be read, so the workshop starts afresh."
}

pub fn stalled(stall: Stall, transmission: Drive) -> Text {
  missing = (transmission.links_needed - transmission.links_supplied).with_noun("link", "links")
  match stall {
    :too_short => "The ends don't meet. Find a way that's {missing} shorter."
    :misses_crank => "The chain doesn't touch the crank, so nothing can move."
    :crank_skips => "The crank skips. It has {transmission.teeth(crank)} of the {teeth_needed} teeth that it needs."
  }
}
