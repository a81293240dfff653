// A WAV file of 16-bit mono samples: the header, and then the samples.

const bytes_per_sample = 2

// The header's bytes that its own size field counts.
const counted_header_bytes = 36

// The format keeps a file's size in 32 bits.
pub const max_samples = (0xffff_ffff - counted_header_bytes) / bytes_per_sample

pub type SampleCount = Int where 0 <= it <= max_samples

pub fn header(sample_rate: u16, samples: SampleCount) -> List<u8> {
  data_bytes = samples * bytes_per_sample
  var bytes = List<u8>()
  bytes.extend("RIFF")
  bytes.put_le32(u32(counted_header_bytes + data_bytes))
  bytes.extend("WAVEfmt ")
  bytes.put_le32(16)  // The size of the next six fields.
  bytes.put_le16(1)   // Plain PCM.
  bytes.put_le16(1)   // One channel.
  bytes.put_le32(sample_rate)
  bytes.put_le32(u32(sample_rate) * bytes_per_sample)
  bytes.put_le16(bytes_per_sample)
  bytes.put_le16(8 * bytes_per_sample)
  bytes.extend("data")
  bytes.put_le32(u32(data_bytes))
  bytes
}

pub fn encode(samples: [i16]) -> List<u8> {
  var bytes = List<u8>()
  bytes.reserve(samples.size * bytes_per_sample)
  for sample in samples { bytes.put_le16(u16.wrap(sample)) }
  bytes
}

expect encode([1, -2]) == [1, 0, 0xfe, 0xff]
expect header(44_100, 3).size == 44
expect header(44_100, max_samples).le32(4) == 0xffff_fffe

test "every field of the header is as the format defines it" {
  bytes = header(44_100, 3)
  expect bytes[..4] == "RIFF".bytes and bytes.le32(4) == 42
  expect bytes[8..16] == "WAVEfmt ".bytes and bytes.le32(16) == 16
  expect bytes.le16(20) == 1 and bytes.le16(22) == 1
  expect bytes.le32(24) == 44_100 and bytes.le32(28) == 88_200
  expect bytes.le16(32) == 2 and bytes.le16(34) == 16
  expect bytes[36..40] == "data".bytes and bytes.le32(40) == 6
}
