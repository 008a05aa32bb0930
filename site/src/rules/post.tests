import ./cases { chain_on, harbor, side_dip, top_dip }

type Code = a | b | c
type Move = open(Code) | win(Code, is_short: Bool) | reload

test "windows are listed once, in the order first opened, each with its own score and best chain" (
  moves: List<Move>,
) {
  set_time_limit(2m)
  puzzle = Puzzle { wall: harbor, links: 180 }
  (short, long) = (chain_on(harbor, top_dip), chain_on(harbor, side_dip))
  var post = Post(), fewest = Map<Text, Int?>()
  for move in moves {
    match move {
      :open(code) => {
        _ = post.receive(code.name)
        _ = fewest.get_or_insert(code.name, none)
      }
      :win(code, is_short) => {
        winner = if is_short { short } else { long }
        post.record(code.name, puzzle, winner, Score(winner.links(), 151))
        edit links = fewest.get_or_insert(code.name, none)
        links = min(links else 999, winner.links())
      }
      :reload => post = json.decode<Post>(json.encode(post))
    }
  }

  expect post.codes == fewest.keys()
  for code, links in fewest {
    expect post.score(code) == links.map(it => Score { links: it, has_star: it == 151 })
    expect post.best_chain(code, puzzle)?.links() == links
  }
}
