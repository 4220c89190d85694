import browser

pub fn download(name: Str, text: Text) { Files.download(File([text], name)) }
