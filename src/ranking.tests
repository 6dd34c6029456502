// Reads "a>b b=c" as a beat b, and b tied with c. A version with no rank is shown as 0.
fn ranks(size: Int, games: Str, needs_no_verdict: Bool = false) -> List<Int> {
  var verdicts = List.filled(size, List.filled(size, Verdict.no_verdict))
  for game in games.words() {
    (left, right, is_tie) = (Int(game[0] - 'a'), Int(game[2] - 'a'), game[1] == '=')
    verdicts[left][right] = if is_tie { :tie } else { :win }
    verdicts[right][left] = if is_tie { :tie } else { :loss }
  }

  places(verdicts, List.filled(size, needs_no_verdict)).map(place => place.rank else 0)
}

test "wins rank through a chain, in any order" {
  expect ranks(3, "a>b a>c b>c") == [1, 2, 3]
  expect ranks(4, "d>a a>c c>b") == [2, 4, 3, 1]
}

test "beating many weak versions doesn't pass the one that beat you" {
  expect ranks(5, "a>b b>c b>d b>e") == [1, 2, 3, 3, 3]
}

test "avoiding a strong rival gains nothing" { expect ranks(4, "a>b b>d c>d") == [1, 2, 2, 4] }

test "a circle of wins shares a rank, and so does a tie between equals" {
  expect ranks(4, "a>b b>c c>a c>d") == [1, 1, 1, 4]
  expect ranks(2, "a=b") == [1, 1]
}

test "a version with no verdict has no rank, and takes nobody's" {
  expect ranks(3, "b>c") == [0, 1, 2]
  expect ranks(1, "") == [0]
  expect ranks(0, "").is_empty()
}

test "a version that needs no verdict has a rank by itself" {
  expect ranks(1, "", needs_no_verdict: true) == [1]
}
