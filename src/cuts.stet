// Finds every straight cut along one axis that crosses no box.
import ./drawing { DrawnBox }
import ./geometry { Axis, Span }

// The boxes between one cut and the next.
pub data Band { span: Span, boxes: List<DrawnBox> }

pub spec fn boxes_of(bands: [Band]) -> [DrawnBox] { bands.flat_map(band => band.boxes) }

// Whether a straight cut runs between each band and the next.
pub spec fn are_cut(bands: [Band], axis: Axis) -> Bool {
  every at in 0..bands.size { is_cut(boxes_of(bands[..at]), bands[at].boxes, axis) }
}

pub spec fn is_cut(earlier: [DrawnBox], later: [DrawnBox], axis: Axis) -> Bool {
  every first in earlier {
    every second in later { first.area.span(axis).end <= second.area.span(axis).start }
  }
}

pub fn bands_of(boxes: [DrawnBox], axis: Axis) -> List<Band> {
  claim is_permutation(boxes_of(result), boxes)
  claim are_cut(result, axis)

  sorted = boxes.sorted_by(each => each.area.span(axis).start)
  var bands = List<Band>()
  for at, box in sorted {
    invariant boxes_of(bands) == sorted[..at]
    invariant if bands.last() is some(band) {
      is_cut(boxes_of(bands[..bands.size - 1]), sorted[at..], axis)
        and every done in band.boxes { done.area.span(axis).end <= band.span.end }
    }

    span = box.area.span(axis)
    if edit bands.last() is some(band) and span.start < band.span.end {
      band.span = band.span.joined(span)
      band.boxes.push(box)
    } else {
      bands.push(Band { span, boxes: [box] })
    }
  }

  bands
}
