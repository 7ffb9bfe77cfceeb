// Wraps the body of a save, so that damage is noticed before any of the body is read.
//
//   4 bytes  the signature
//   4 bytes  the CRC-32 of all that follows
//   4 bytes  the version of the body's format
//   8 bytes  the size of the body
//            the body
//
// The numbers are little-endian. Every later version has to keep the first three fields, since only
// a good checksum tells an unknown version from a damaged one.
import crc { crc32, crc32_of, crc32_shows_change }

const signature: u32 = 0x5356_41a7  // A byte that no UTF-8 text starts with, and "AVS".
const latest_version: u32 = 2

const checksum_at = 4
const version_at = 8
const size_at = 12
const body_at = 20

pub type Version = u32 where 1 <= it <= latest_version

// Why some bytes weren't restored.
pub type RestoreError = not_a_save | damaged | unknown_version(Int)

RestoreError is Shown {
  fn text(self) -> Text {
    match self {
      :not_a_save => "these bytes aren't a saved network"
      :damaged => "the save is damaged: it was cut short, added to or changed"
      :unknown_version(version) =>
        "the save's format is version {version}, but only versions 1 to {latest_version} are known"
    }
  }
}

pub fn seal(body: [u8], version: Version = latest_version) -> List<u8> {
  claim is_sealed(result) and version_of(result) == version and result[body_at..] == body

  checked = concat([version.le_bytes(), u64(body.size).le_bytes(), body])
  concat([signature.le_bytes(), crc32(0, checked).le_bytes(), checked])
}

// Returns the body that was sealed.
pub fn open(save: [u8]) -> [u8] fails RestoreError {
  claim succeeds == is_sealed(save)
  claim if succeeds { result == save[body_at..] }
  claim (fails :not_a_save) == (save.le32(0) != signature)
  claim (fails :unknown_version(_)) == (is_intact(save) and not has_known_version(save))

  if save.le32(0) != signature { fail :not_a_save }
  version = version_of(save) else fail :damaged
  if save.le32(checksum_at) != crc32(0, save[version_at..]) { fail :damaged }
  if Version.of(version) is none { fail :unknown_version(Int(version)) }
  size = save.le64(size_at) else fail :damaged
  if size != u64(save.size - body_at) { fail :damaged }
  save[body_at..]
}

pub fn version_of(save: [u8]) -> u32? { save.le32(version_at) }

spec fn is_intact(save: [u8]) -> Bool {
  save.size >= size_at
    and save.le32(0) == signature
    and save.le32(checksum_at) == crc32_of(0, save[version_at..])
}

spec fn has_known_version(save: [u8]) -> Bool {
  save.le32(version_at) is some(version) and 1 <= version <= latest_version
}

pub spec fn is_sealed(save: [u8]) -> Bool {
  is_intact(save)
    and has_known_version(save)
    and save.le64(size_at) is some(size)
    and size == save.size - body_at
}

pub proof fn a_changed_byte_shows(save: [u8], at: Int, byte: u8) {
  require is_sealed(save), 0 <= at < save.size, byte != save[at]

  claim not is_intact(save.with_item_at(at, byte))

  if at >= version_at {
    crc32_shows_change(0, save[version_at..], at - version_at, byte)
  }
}
