// What the page says about the toys and the chain.
import ../rules/bench { Cost, Offer }
import ../rules/chain { Grip, Refusal }
import ../rules/drive { Drive, Outcome, Stall, crank_index, teeth_needed }
import ../rules/limits
import ../rules/limits { Breach }
import ../rules/place { Place }
import ../rules/sprocket { Role, Sprocket, Toy }
import ../state/losses { Loss }
import ../state/workshop { Notice, Question }

pub table heading(place: Place) -> Text {
  :numbered(number) => "Window {number}"
  :shared(_)        => "Shared window"
  :bench            => "Workshop"
}

// `par` is the shopkeeper's count, and the bench has none.
pub fn verdict(links: Int, par: Int?) -> Text {
  count = par else return "Share it, or try for fewer links."
  if links > count {
    "The shopkeeper can do it in {count} links. Match that for a star."
  } else if links == count {
    "That's as short as the shopkeeper's own chain."
  } else {
    "That beats the shopkeeper, who needed {count} links."
  }
}

pub table title(toy: Toy) -> Str {
  :drummer => "Drummer"
  :teapot  => "Teapot"
  :train   => "Train"
  :hen     => "Hen"
  :rocket  => "Rocket"
  :snowman => "Snowman"
  :whale   => "Whale"
  :clock   => "Owl"
}

pub fn doing(toy: Toy, outcome: Outcome, grip: Grip?) -> Text {
  match outcome {
    :right => acts(toy).0
    :backward => acts(toy).1
    :skipping => "skips, on {grip?.teeth else 0} of {teeth_needed} teeth"
    :idle => if grip is none { "isn't on the chain" } else { "stands still" }
  }
}

// What's wrong with a sprocket, if anything, in few enough words to go on it.
pub fn fault(transmission: Drive, sprocket: Int, role: Role) -> Str? {
  match role {
    :idler => none
    :crank => if transmission.motion(sprocket) == :skips { "skipping" } else { none }
    :toy(_, wants) => match transmission.outcome(sprocket, wants) {
      :right => none
      :backward => "backward"
      :skipping => "skipping"
      :idle => if transmission.grip(sprocket) is none { "no chain" } else { "still" }
    }
  }
}

// What a toy does forward, and then backward.
table acts(toy: Toy) -> (Str, Str) {
  :drummer => ("marches on", "marches backward")
  :teapot  => ("pours the tea", "unpours the tea")
  :train   => ("steams ahead", "swallows its smoke")
  :hen     => ("lays her eggs", "takes her eggs back")
  :rocket  => ("lifts off", "falls tail first")
  :snowman => ("sees the snow fall", "sees it snow upward")
  :whale   => ("spouts", "inhales its spout")
  :clock   => ("keeps time", "heads for yesterday")
}

// What the hand is in the middle of.
pub type Handling = sketching | pulling(can_go: Bool) | hanging(x: Int, y: Int)

pub table handling(doing_now: Handling) -> Text {
  :sketching      => "Let go to close the loop and pull it tight."
  :pulling(true)  => "Pull the chain over a sprocket, and let go."
  :pulling(false) => "The chain can't go there."
  :hanging(x, y)  => "Let go to hang it at ({x}, {y})."
}

// What to do next.
pub type Advice =
  | build(is_tray_below: Bool)
  | add_a_toy
  | sketch
  | unstall(Stall, Drive)
  | turn_the_crank
  | mend(wrong_toys: Int)
  | won

pub fn advised(advice: Advice) -> Text {
  match advice {
    :build(is_tray_below) => {
      tray = if is_tray_below { "the tray below" } else { "the tray" }
      "Add toys from {tray}, and drag them into place. Then choose Try."
    }
    :add_a_toy => "A wall with no toy can't be won. Add one in Build."
    :sketch => "Press on the wall, and drag to sketch a loop."
    :unstall(stall, transmission) => stalled(stall, transmission)
    :turn_the_crank => "The chain is on. Turn the crank, and watch the toys."
    :mend(wrong_toys) => {
      toys_have = wrong_toys.with_noun("toy has", "toys have")
      "{toys_have} gone wrong. Drag the chain to change it, or sketch anew."
    }
    :won => "Everything turns the right way!"
  }
}

pub table refused(refusal: Refusal) -> Str {
  :hooks_too_little => "That loop fell off. It has to go around two sprockets or more."
  :tangled(_)       => "Pulled tight, that loop would run into itself at the red ring."
  :jumped           => "That loop wouldn't stay on. Try sketching it again."
}

pub table lost(loss: Loss) -> Str {
  :chain       => "The chain saved here no longer fits, so it was left off."
  :progress    => "Your saved progress couldn't be read, so the shop starts afresh."
  :bench       => "Your bench couldn't be read, so the workshop starts afresh."
  :shared_list => "Your list of shared windows couldn't be read, so it starts afresh."
  :records     => "Some of what's saved couldn't be read, so it's left out."
  :address     => "That address isn't a window that works."
}

fn stalled(stall: Stall, transmission: Drive) -> Text {
  missing = (transmission.links_needed - transmission.links_supplied).with_noun("link", "links")
  match stall {
    :too_short => "The ends don't meet. Find a way that's {missing} shorter."
    :misses_crank => "The chain doesn't touch the crank, so nothing can move."
    :crank_skips => "The crank skips. It has {transmission.teeth(crank_index)} of the {teeth_needed} teeth that it needs."
  }
}

pub table part(role: Role) -> Text {
  :crank       => "the crank"
  :idler       => "an idler"
  :toy(toy, _) => "the {title(toy).lower_ascii()}"
}

pub fn sprocket_title(wall: [Sprocket], i: Int) -> Text {
  match wall[i].role {
    :crank => "Crank"
    :idler => "Idler {wall[..i + 1].count(sprocket => sprocket.role == :idler)}"
    :toy(toy, _) => title(toy)
  }
}

pub fn noticed(notice: Notice) -> Text {
  match notice {
    :refused(breach) => breached(breach)
    :cost(cost, by_move) =>
      "{paid(cost, by_move)} Undo brings {if cost == :both { "them" } else { "it" }} back."
  }
}

// The question, what's at stake, and the button that goes ahead.
pub table asked(question: Question) -> (Text, Text, Text) {
  :undo(links)     => (
    "Discard your best chain?",
    "You've won with {links} links since that edit. Undo would discard that chain for good.",
    "Discard it",
  )
  :copy_over(name) => (
    "Replace your bench?",
    "A copy of this window would take the place of “{name}”, which is in the workshop now.",
    "Replace it",
  )
}

table paid(cost: Cost, by_move: Bool) -> Str {
  :chain | false => "That took the chain off."
  :best  | false => "That cost the best chain."
  :both  | false => "That took the chain off and forgot the best one."
  :chain | true  => "The chain would run into itself, so it came off."
  :best  | true  => "The best chain can't win there, so it's forgotten."
  :both  | true  => "The chain would run into itself, so it came off, and the best one is lost too."
}

pub fn breached(breach: Breach) -> Text {
  match breach {
    :bad_name => "A name needs 1 to {limits.longest_name} characters, and can't be blank."
    :bad_supply => "The supply has to be from 1 to {limits.most_links} links."
    :bad_place => "An axle's X and Y have to be whole numbers."
    :not_one_crank => "There's always one crank. It can only be moved."
    :second_toy(toy) =>
      "The {title(toy).lower_ascii()} is already on the wall, and there's only one."
    :too_many_idlers => "A wall can have {limits.most_idlers} idlers at most."
    :bad_teeth(role) => {
      (fewest, most) = limits.teeth_for(role)
      "There have to be {fewest} to {most} teeth on {part(role)}."
    }
    :near_edge(role) => "That would put {part(role)} too near the edge. A rim has to stay {limits.edge_gap.to_fixed(0)} from it."
    :near_rim(a, b) => {
      both: Text = if a == b { "two idlers" } else { "{part(a)} and {part(b)}" }
      "That would put {both} too close. Rims have to stay {limits.rim_gap.to_fixed(0)} apart."
    }
    :no_room => "There's no room for that. Move or remove something first."
  }
}

pub table offered(offer: Offer) -> Text {
  :ready(chain)          => "Your best chain has {chain.links()} links, so it's ready to share."
  :lacks(:toy)           => "To share it, add a toy, and win it in Try."
  :lacks(:win)           => "To share it, win it in Try."
  :lacks(:links(needed)) => "To share it, supply {needed} links, or win it with fewer."
}
