// Looking right is looking left in a mirror, so each sweep is only written for the left side.

import ./rules { are_ascending }

// Where some positions are once their sequence is reversed. Ascending positions stay ascending.
internal fn positions(originals: [Size], size: Size) -> List<Size> {
  proved require are_ascending(originals, size)
  claim result.size == originals.size and are_ascending(result, size)
  claim every k in 0..originals.size { result[originals.size - 1 - k] == size - 1 - originals[k] }

  List.filled_by(originals.size, k => Size(size - 1 - originals[originals.size - 1 - k]))
}
