import ../exports/file_names { file_name }

// Hands the person a file, which is named after `title`.
pub fn download(title: Str, extension: Str, content_type: Str, text: Str) {
  Files.download(Files.from_bytes(file_name(title, extension), content_type, text.bytes))
}
