// Looking right is looking left in a mirror, so each sweep is only written for the left side.

// Where some positions are once their sequence is reversed. Ascending positions stay ascending.
pub fn positions(originals: [Size], size: Size) -> List<Size> {
  List.filled_by(originals.size, k => Size(size - 1 - originals[originals.size - 1 - k]))
}
