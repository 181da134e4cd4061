// Makes up a cluster in which volumes are clones of a few images, and some nodes are nearly full.
import cli
import random

pub type Count = u16 where it >= 1, "has to be at least 1"
pub type VolumeSize = u32 where it >= 1, "has to be at least 1"

pub data Shape {
  nodes: Count = 6,          // how many nodes, of which every third is crowded
  volumes: Count = 24,       // how many volumes on a crowded node, with a third as many on others
  blocks: VolumeSize = 500,  // about how many blocks in a volume
  seed: Int = 1,             // the same seed gives the same cluster
}

pub Shape is cli.Cli

const clones_per_image = 4

// Consecutive block numbers.
type Extent { first: Int, size: Int }

type Generator { rng: random.Rng, next_block: Int = 1, stored: Set<Int> = Set() }

// Returns the cluster as the text that `cluster.parse` reads.
pub fn generate(shape: Shape) -> Text {
  var generator = Generator { rng: random.new(shape.seed) }
  blocks = Int(shape.blocks)

  // Every volume has the same operating system, so no group is quite free of the others.
  system = generator.new_extent(blocks.ceil_div(10))
  images = List.filled_by(2 * Int(shape.volumes).ceil_div(clones_per_image), _ => {
    generator.new_extent(generator.rng.between(blocks.ceil_div(2), blocks))
  })

  var machines = List<Text>(), most_stored = 0, clones = List.filled(images.size, 0)
  for node in 0..shape.nodes {
    volumes = if node % 3 == 0 { Int(shape.volumes) } else { Int(shape.volumes).ceil_div(3) }
    first_image = generator.rng.below(images.size)
    var lines = ""
    for _ in 0..volumes {
      image = (first_image + generator.rng.below(volumes.ceil_div(clones_per_image))) % images.size
      clones[image] += 1
      lines.add(
        "  volume img{image + 1}-{clones[image]} {generator.clone_of(system, images[image])}\n"
      )
    }

    machines.push(lines)
    most_stored = max(most_stored, generator.stored.size)
    generator.stored.clear()
  }

  // The fullest node starts at 90%.
  capacity = (most_stored * 10).ceil_div(9)
  var text = ""
  for node, lines in machines { text.add("node n{node + 1} {capacity}\n{lines}") }
  text
}

fn Generator.new_extent(edit self, size: Int) -> Extent {
  @next_block += size
  Extent { first: @next_block - size, size }
}

// A clone has lost a stretch of its image, and has some blocks of its own.
fn Generator.clone_of(edit self, system: Extent, image: Extent) -> Text {
  lost = @rng.between(0, image.size / 10)
  kept = @rng.between(0, image.size - lost)
  extents = [
    system,
    Extent { first: image.first, size: kept },
    Extent { first: image.first + kept + lost, size: image.size - kept - lost },
    @new_extent(@rng.between(1, image.size.ceil_div(8))),
  ].filter(extent => extent.size > 0)

  for extent in extents {
    for block in extent.first..extent.first + extent.size { @stored.add(block) }
  }

  extents.map(extent => "{extent.first}-{extent.first + extent.size - 1}").join(" ")
}
