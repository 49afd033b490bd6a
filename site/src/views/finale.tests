import test_tabs { BrowserTab, css, open_tab, wait }
import ../playing {
  beads, drawn_pair, finish_first_puzzle, names, open_litter, pass_fair, play_through, propose,
}
import ../rules/genes { Gene, Sex }
import ../rules/model { Beads }

with test_tabs

fn finished() -> BrowserTab {
  tab = open_tab("/")
  finish_first_puzzle(tab)
  tab
}

test "the album plays forward by itself, from the founders to the first litter" {
  tab = finished()
  expect tab.texts(css(".finale .caption p")) == [
    "It begins with the founders, Agnes and Finn. They have Colt, Rufus and Tam.",
    "Rufus is plain, though neither parent is.",
  ]
  expect names(tab, ".place:not(.unborn)") == ["Agnes", "Finn", "Colt", "Rufus", "Tam"]

  wait(7s)
  expect tab.is_visible("Colt grows up and meets Effie. They have Holly, Flint and Hugo.")
  expect names(tab, ".unborn") == ["Bram", "Nell", "Gwen", "Digby", "Gus"]

  wait(1m)
  expect tab.texts(css(".gifts b")) == ["Nell", "Gwen", "Digby", "Gus"]
  expect names(tab, ".unborn") == [] and tab.count(css(".bead.unknown")) == 0
  tab.click("Play again")
  expect tab.is_visible("Page 1 of 3")
  wait(7s)
  expect tab.is_visible("Page 2 of 3")
}

test "pausing, or turning a page by hand, stops the album" {
  tab = finished()
  tab.click("Pause")
  wait(1m)
  expect tab.is_visible("Page 1 of 3") and tab.is_disabled("Earlier page")
  tab.click("Play")
  wait(6s)
  tab.click("Later page")
  wait(1m)
  expect tab.is_visible("Page 2 of 3")
}

test "a kit's beads are shown under the parent who gave them" {
  // Agnes has only horned and curly to give, and Finn only hornless. Rufus is plain and wavy.
  tab = finished()
  gifts =
    [2, 3].map(row => tab.attribute(css(".gifts:nth-child(3) > :nth-child({row})"), "aria-label"))
  expect tab.texts(css(".givers span")) == ["from Agnes", "from Finn"]
  expect gifts[0] == "From the mother: plain, horned, curly"
  expect gifts[1] == "From the father: plain, hornless, straight"
  expect beads(tab, ".tree", "Rufus")[1] == "Horns: hornless, hiding horned"
}

test "a trait can be traced to the ancestors who carried it" {
  // Colt is pure spotted, so Holly's plain has to be Effie's.
  tab = finished()
  wait(14s)
  expect tab.texts(css(".traits button"))
    == ["spotted", "plain", "horned", "hornless", "wavy", "curly"]
  tab.click("plain")
  expect tab.texts(css(".trail p")) == [
    "Gus had plain from Holly, who had it from Effie, who brought it into the family.",
    "Gus had plain from Bram, who brought it into the family.",
  ]
  expect names(tab, ".traced") == ["Effie", "Holly", "Bram", "Gus"]
  tab.click("Earlier page")
  expect names(tab, ".traced") == []
}

test "a ribbon is lost at each fair where a pair was refused" {
  expect finished().texts(css(".score")) == ["Right the first time at 2 of 2 fairs."]

  tab = open_tab("/", browser: "other")
  propose(tab, "Ada", "Bram")
  propose(tab, "Bess", "Bram")
  finish_first_puzzle(tab)
  expect tab.texts(css(".score"))
    == ["Right the first time at 1 of 2 fairs. You had 2 pairs refused."]
  expect tab.count(css(".won")) == 1
}

// The two beads that the tree draws for one gene of an animal, which have to be settled by now.
fn revealed(tab: BrowserTab, name: Str, gene: Gene) -> Beads {
  drawn = drawn_pair(tab, name, gene)
  Beads { top: drawn[0], second: drawn[1] }
}

// What the album's page says that each kit had from one parent, with a bead for each gene.
fn gifts_from(tab: BrowserTab, sex: Sex) -> List<List<Text>> {
  List.filled_by(tab.count(css(".gifts")), kit => {
    label = tab.attribute(
      css(".gifts:nth-child({kit + 2}) > :nth-child({Int(sex) + 2})"),
      "aria-label",
    ) else panic("a gift has no label")
    (label.cut_text(": ").1 else panic("it lists no beads")).split_text(", ").map(bead => "{bead}")
  })
}

test "on each page of the largest album, the kits' beads in the tree are their parents' gifts" {
  set_time_limit(2m)
  tab = open_tab("/")
  play_through(tab, :mountain, 220)
  tab.click("Pause")
  var met = Set<Text>()
  for page in 0..5 {
    if page > 0 { tab.click("Later page") }
    parents = tab.texts(css(".givers span")).map(text => text.replace("from ", ""))
    kits = tab.texts(css(".gifts b"))
    (from_mother, from_father) = (gifts_from(tab, :doe), gifts_from(tab, :buck))
    for place, gene in Gene.all {
      (mother, father) = (revealed(tab, parents[0], gene), revealed(tab, parents[1], gene))
      for at, kit in kits {
        (hers, his, own) =
          (from_mother[at][place], from_father[at][place], revealed(tab, kit, gene))
        expect mother.has(hers) and father.has(his)
        expect [own.top, own.second].sorted() == [hers, his].sorted()
      }
    }

    for name in parents + kits { met.add(name) }
  }

  expect met == Set.of(names(tab, ".tree")) and met.size == 22
}

test "a Mountain album tells each page's story, traces a coat and an ear, and offers no harder level" {
  set_time_limit(2m)
  tab = open_litter("Mountain", 161)
  pass_fair(tab, "Bryony", "Dill")
  pass_fair(tab, "Yarrow", "Linus")
  pass_fair(tab, "Bess", "Jory")
  pass_fair(tab, "Opal", "Gus")

  for _ in 0..2 { tab.click("Later page") }
  expect tab.texts(css(".finale .caption p")) == [
    "Jory grows up and meets Bess. They have Yarrow, Holly and Flint.",
    "Yarrow is plain, though neither parent is.",
  ]

  for _ in 0..2 { tab.click("Later page") }
  expect tab.texts(css(".finale .caption p"))[0]
    == "Dill grows up and meets Bryony. "
      + "They have Ivo, Tansy, Fern and Greta, just as you first saw them."

  tab.click("honey")
  expect tab.texts(css(".trail p")) == [
    "Tansy had honey from Dill, who had it from Yarrow, who had it from Jory, "
      + "who had it from Gus, who brought it into the family.",
  ]
  expect names(tab, ".traced") == ["Gus", "Jory", "Yarrow", "Dill", "Tansy"]
  tab.click("lop-eared")
  expect tab.texts(css(".trail p")) == ["Ivo had lop from Bryony, who brought it into the family."]

  tab.click("Meet another litter")
  expect tab.is_checked("Mountain")
}
