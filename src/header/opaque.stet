// Recognizes a file that has a message in it, but in a form whose header can't be read.

const signatures: List<List<u8>> = [
  [0x1f, 0x8b],  // gzip
  copy "BZh".bytes,
  [0xfd, '7', 'z', 'X', 'Z', 0],
  [0x28, 0xb5, 0x2f, 0xfd],  // zstd
  [0x04, 0x22, 0x4d, 0x18],  // lz4
  copy "Dovecot-LZ4\r".bytes,
  copy "CRYPTED\u{3}\u{7}".bytes,  // Dovecot's mail_crypt
  copy "-----BEGIN PGP MESSAGE-----".bytes,
  [0xff, 0xfe],  // UTF-16
  [0xfe, 0xff],
]

pub fn is_opaque(file: [u8]) -> Bool { signatures.any(signature => file.starts_with(signature)) }
