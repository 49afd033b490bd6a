// The outlines of the three fleeces, as SVG paths.
import ../rules/cards { Clue }

// The body and its marks are drawn round the body's middle, and the forelock round the face's.
pub data Fleece { name: Text, body: Text, marks: Text, forelock: Text }

pub fn Fleece.of(clue: Clue) -> Fleece {
  match clue {
    :both(:curly, :curly) => curly
    :both(:curly, _) => wavy
    else => straight
  }
}

const curly = Fleece {
  name: "curly",
  body: """
    M-37 4a10 10 0 0 1 1-17a11 11 0 0 1 16-10a12 12 0 0 1 20-2a12 12 0 0 1 20 2
    a11 11 0 0 1 16 10a10 10 0 0 1 1 17a10 10 0 0 1-9 15a11 11 0 0 1-18 6a12 12 0 0 1-20 0
    a11 11 0 0 1-18-6a10 10 0 0 1-9-15z
    """,
  marks: """
    M-27-4a3 3 0 1 1 4 3a6 6 0 1 1 4-9M-6-12a3 3 0 1 1 4 3a6 6 0 1 1 4-9M-15 15a3 3 0 1 1 4 3
    a6 6 0 1 1 4-9M8 14a3 3 0 1 1 4 3a6 6 0 1 1 4-9
    """,
  forelock: """
    M-15-11a6 6 0 0 1 1-11a7 7 0 0 1 9-5a7 7 0 0 1 10 0a7 7 0 0 1 9 5a6 6 0 0 1 1 11
    a6 6 0 0 1-10 1a6 6 0 0 1-10 0a6 6 0 0 1-10-1z
    """,
}

const wavy = Fleece {
  name: "wavy",
  body: """
    M-37-4C-36-22-16-27 0-26C20-27 38-20 38 0q3 9-1 15t-5 11q-6-2-7-7q-1 8-10 11q1-5-3-9
    q-2 8-12 10q2-5-2-10q-3 8-13 9q3-5 0-10q-5 7-14 6q4-4 2-9q-6 4-14 2q6-4 4-11t0-12z
    """,
  marks: """
    M-24-14q-6 6-2 11t-3 12M-11-18q-6 7-1 14t-3 16M3-17q-6 7-1 14t-3 16M17-6q-5 6-1 11t-2 10
    """,
  forelock: """
    M-16-10c-3-11 4-16 12-16q3-6 11-6q-3 3-2 6c8 1 14 6 11 16q-4 0-7-5q-2 6-10 7q2-4 0-7
    q-5 6-15 5z
    """,
}

const straight = Fleece {
  name: "straight",
  body: """
    M-38 0C-37-21-18-26 0-26S37-21 38 0l2 27h-11l-2-6l-2 7h-13l-2-7l-2 7h-14l-2-7l-2 7h-13l-2-7
    l-2 6h-13z
    """,
  marks: "M-29-8l-2 21M-19-16l-1 26M-8-19v31M3-19v27M14-12l1 24M26 0l1 13",
  forelock: "M-18-7c-2-14 8-19 18-19s20 5 18 19h-8l-2-7l-1 7h-6l-1-8l-1 8h-6l-1-7l-2 7z",
}
