import ./genes { Gene }

// `visits` counts the fairs between the first litter and the founders. A fair has one pen of does
// and one of bucks.
pub table Level | title: Str | gene_count: Size | visits: Size | pen_size: Size | adds: Str {
  meadow        | "Meadow"   | 3                | 2            | 3              | "Spots, horns and curls"
  moor          | "Moor"     | 4                | 3            | 4              | "Adds four coat colors, each hiding the next"
  mountain      | "Mountain" | 5                | 4            | 4              | "Adds ears, which a son gets only from his mother"
}

pub fn Level.uses(self, gene: Gene) -> Bool { Int(gene) < @gene_count }

pub fn Level.genes(self) -> List<Gene> { Gene.all.filter(gene => @uses(gene)) }
