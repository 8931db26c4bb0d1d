expect encode("a£é€“Ÿ") == [0x61, 0xa3, 0xe9, 0x80, 0x93, 0x9f]
expect first_unprintable("Zoë’s – £5") is none
expect first_unprintable("a\u{7f}") == '\u{7f}'
expect first_unprintable("a\u{ad}b") == '\u{ad}'

expect Font { size: 1000 }.width("Wi ") == 944 + 222 + 278
expect Font { size: 1000 }.bold().width("Wi ") == 944 + 278 + 278
