// Follows each drawing through a whole show.
import ../picture/figure { Drawing, Figure, pages_per_beat }
import ../picture/frame { frame_at }
import ../picture/pose { Pose }
import ../rules/show { Show }

pub data Sighting { frame: Int, pose: Pose }

// `sightings` has an entry for each frame in which the drawing is shown.
pub data Track { depth: Int, drawing: Drawing, sightings: List<Sighting> = [] }

pub data Reel {
  frame_count: Int,
  camera: List<Sighting>,
  titles: List<Track>,
  figures: List<Track>,
}

// If `beats` is more than the show has, the finished poster is held for the rest.
pub fn reel_of(show: Show, beats: Int) -> Reel {
  frame_count = beats * pages_per_beat
  var camera = List<Sighting>(), titles = Map<Int, List<Track>>(), figures = Map<Int, List<Track>>()
  for number in 0..frame_count {
    frame = frame_at(show, F64(number) / F64(pages_per_beat))
    camera.push(Sighting { frame: number, pose: frame.camera.pose() })
    for title in frame.titles {
      sight(edit titles.get_or_insert(title.depth, []), title, number)
    }

    for figure in frame.figures {
      sight(edit figures.get_or_insert(figure.depth, []), figure, number)
    }
  }

  Reel { frame_count, camera, titles: by_depth(titles), figures: by_depth(figures) }
}

fn sight(edit tracks: List<Track>, figure: Figure, frame: Int) {
  index = tracks.find_where(track => track.drawing == figure.drawing) else tracks.size
  if index == tracks.size {
    tracks.push(Track { depth: figure.depth, drawing: figure.drawing })
  }

  var pose = figure.pose

  // An O that has turned twice is back at 0 degrees, and mustn't be seen to unwind.
  if tracks[index].sightings.last() is some(previous) {
    pose.turn -= 360.0 * ((pose.turn - previous.pose.turn) / 360.0).round()
  }

  tracks[index].sightings.push(Sighting { frame, pose })
}

fn by_depth(tracks: Map<Int, List<Track>>) -> List<Track> {
  tracks.values().flat_map(it => it).sorted_by(track => track.depth)
}
