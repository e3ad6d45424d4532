# files: src/script/reader
