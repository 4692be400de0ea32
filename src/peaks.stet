// Finds the highest acceleration in part of a trace. Hundreds of jobs can ask about the same hours
// of a stall, so the answer for each whole block of ramps is worked out once.
import ./shaft { Ramp }

const block_size = 128

pub type Peaks { by_block: List<Int> }

pub spec fn is_highest(acceleration: Int, ramps: [Ramp], start: Int, end: Int) -> Bool {
  0 <= start < end <= ramps.size
    and any at in start..end { ramps[at].acceleration() == acceleration }
    and every at in start..end { ramps[at].acceleration() <= acceleration }
}

pub spec fn Peaks.is_for(self, ramps: [Ramp]) -> Bool {
  every block, peak in @by_block {
    is_highest(peak, ramps, block * block_size, (block + 1) * block_size)
  }
}

pub fn Peaks.new(ramps: [Ramp]) -> Peaks {
  claim result.is_for(ramps)

  var peaks = Peaks { by_block: [] }
  for block in 0..ramps.size / block_size {
    peaks.by_block.push(peaks.highest(ramps, block * block_size, (block + 1) * block_size))
  }

  peaks
}

// Returns the highest acceleration of `ramps[start..end]`.
pub fn Peaks.highest(self, ramps: [Ramp], start: Size, end: Size) -> Int {
  proved require @is_for(ramps)
  require start < end <= ramps.size
  claim is_highest(result, ramps, start, end)

  var highest = ramps[start].acceleration(), at = start + 1
  while at < end {
    is_whole_block = at % block_size == 0 and at + block_size <= end
    if is_whole_block and @by_block.get(at / block_size) is some(peak) {
      highest = max(highest, peak)
      at += block_size
    } else {
      highest = max(highest, ramps[at].acceleration())
      at += 1
    }
  }

  highest
}
