import codec

test "a picture matches one that was made with Python's zlib" {
  expected = "89504e470d0a1a0a0000000d494844520000000100000002080200000016e321700000001349"
    + "4441547801010800f7ff00ff000000010203070b010606ce2e320000000049454e44ae426082"
  expect codec.hex(encode([[255, 0, 0], [1, 2, 3]], 1)) == expected
}

test "only the last block is marked as final" {
  stream = stored_zlib(List.filled(max_block_size + 1, u8(7)))
  expect stream[2..7] == [0, 255, 255, 0, 0]
  expect stream[7 + max_block_size..stream.size - 4] == [1, 1, 0, 254, 255, 7]
}
