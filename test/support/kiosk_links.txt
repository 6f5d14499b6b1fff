/#g2gDM7k99qMDxg1gwFfqgt8ndVkAAgRBAYLfJ3VZBAIBQgMDgt8ndVkGAgFCBAGEsgr_blLRmPvAfrEDogWNJQZVLHuoijr-AgIBAAEDBgEBBQeDFizfMDp0RUVuam95R0tpb3NrIDFDQW5u664a3311b67728064b7f079b607182da
/#g2gDM7k99qMDxg1gwFfqgt8ndVkAAgRBAYLfJ3VZBAIBQgMDgt8ndVkGAgFCBAGEsgr_blLRmPvAfrEDogWNJQZVLHuoijr-AgIBAAEDBgEBBQeDFizfMDp0RUVuam95R0tpb3NrIDJDQW5u2b73921a2cf59d639649c0d9faf97d6b
/#g2gDM7k99qMDxg1gwFfqgt8ndVkAAgRBAYLfJ3VZBAIBQgMDgt8ndVkGAgFCBAGEsgr_blLRmPvAfrEDogWNJQZVLHuoijr-AgIBAAEDBgEBBQeDFizfMDp0RUVuam95R0tpb3NrIDNDQW5ub3cae91c30937dcc8370fa49b0471bfa
/#g2gDM7k99qMDxg1gwFfqgt8ndVkAAgRBAYLfJ3VZBAIBQgMDgt8ndVkGAgFCBAGEsgr_blLRmPvAfrEDogWNJQZVLHuoijr-AgIBAAEDBgEBBQeDFizfMDp0RUVuam95R0tpb3NrIDRDQW5u697d7d523daf7dec252b28db0311d471
/#g2gDM7k99qMDxg1gwFfqgt8ndVkAAgRBAYLfJ3VZBAIBQgMDgt8ndVkGAgFCBAGEsgr_blLRmPvAfrEDogWNJQZVLHuoijr-AgIBAAEDBgEBBQeDFizfMDp0RUVuam95R0tpb3NrIDVDQW5u2827e3ec52cb036954ddd8e81cc583b6
/#g2gDM7k99qMDxg1gwFfqgt8ndVkAAgRBAYLfJ3VZBAIBQgMDgt8ndVkGAgFCBAGEsgr_blLRmPvAfrEDogWNJQZVLHuoijr-AgIBAAEDBgEBBQeDFizfMDp0RUVuam95R0tpb3NrIDZDQW5u92e2f3157ae186f5bbe48284de9c661e
/#g2gDM7k99qMDxg1gwFfqgt8ndVkAAgRBAYLfJ3VZBAIBQgMDgt8ndVkGAgFCBAGEsgr_blLRmPvAfrEDogWNJQZVLHuoijr-AgIBAAEDBgEBBQeDFizfMDp0RUVuam95R0tpb3NrIDdDQW5u58074b61244e50c62f7d6ae47edc4f97
/#g2gDM7k99qMDxg1gwFfqgt8ndVkAAgRBAYLfJ3VZBAIBQgMDgt8ndVkGAgFCBAGEsgr_blLRmPvAfrEDogWNJQZVLHuoijr-AgIBAAEDBgEBBQeDFizfMDp0RUVuam95R0tpb3NrIDhDQW5u5baa18e16a0aff07a420b2d7db43c39b
/#g2gDM7k99qMDxg1gwFfqgt8ndVkAAgRBAYLfJ3VZBAIBQgMDgt8ndVkGAgFCBAGEsgr_blLRmPvAfrEDogWNJQZVLHuoijr-AgIBAAEDBgEBBQeDFizfMDp0RUVuam95R0tpb3NrIDlDQW5uc16a8fa75a1a1b9e71334b320e393103
/#g2gDM7k99qMDxg1gwFfqgt8ndVkAAgRBAYLfJ3VZBAIBQgMDgt8ndVkGAgFCBAGEsgr_blLRmPvAfrEDogWNJQZVLHuoijr-AgIBAAEDBgEBBQeDFizfMDp0RUVuam95SEtpb3NrIDEwQ0Fubg475eb05d2a0f6193a7762a27fb55278f
/#g2gDM7k99qMDxg1gwFfqgt8ndVkAAgRBAYLfJ3VZBAIBQgMDgt8ndVkGAgFCBAGEsgr_blLRmPvAfrEDogWNJQZVLHuoijr-AgIBAAEDBgEBBQeDFizfMDp0RUVuam95SEtpb3NrIDExQ0Fubg846c291638d321127330ec55c712fa65
/#g2gDM7k99qMDxg1gwFfqgt8ndVkAAgRBAYLfJ3VZBAIBQgMDgt8ndVkGAgFCBAGEsgr_blLRmPvAfrEDogWNJQZVLHuoijr-AgIBAAEDBgEBBQeDFizfMDp0RUVuam95SEtpb3NrIDEyQ0Fubge1a10fbab59b458f2e9571fcb8318a86
/#g2gDM7k99qMDxg1gwFfqgt8ndVkAAgRBAYLfJ3VZBAIBQgMDgt8ndVkGAgFCBAGEsgr_blLRmPvAfrEDogWNJQZVLHuoijr-AgIBAAEDBgEBBQeDFizfMDp0RUVuam95SEtpb3NrIDEzQ0Fubgfdcb413b966f9200d01d767e4d3f5511
/#g2gDM7k99qMDxg1gwFfqgt8ndVkAAgRBAYLfJ3VZBAIBQgMDgt8ndVkGAgFCBAGEsgr_blLRmPvAfrEDogWNJQZVLHuoijr-AgIBAAEDBgEBBQeDFizfMDp0RUVuam95SEtpb3NrIDE0Q0Fubgc450a21c6c5636c8448420832a06991f
/#g2gDM7k99qMDxg1gwFfqgt8ndVkAAgRBAYLfJ3VZBAIBQgMDgt8ndVkGAgFCBAGEsgr_blLRmPvAfrEDogWNJQZVLHuoijr-AgIBAAEDBgEBBQeDFizfMDp0RUVuam95SEtpb3NrIDE1Q0Fubg0c7d443b331ca41847209779597e4312
/#g2gDM7k99qMDxg1gwFfqgt8ndVkAAgRBAYLfJ3VZBAIBQgMDgt8ndVkGAgFCBAGEsgr_blLRmPvAfrEDogWNJQZVLHuoijr-AgIBAAEDBgEBBQeDFizfMDp0RUVuam95SEtpb3NrIDE2Q0Fubg662174aeb4a24e3e28a36e022ae60f5e
/#g2gDM7k99qMDxg1gwFfqgt8ndVkAAgRBAYLfJ3VZBAIBQgMDgt8ndVkGAgFCBAGEsgr_blLRmPvAfrEDogWNJQZVLHuoijr-AgIBAAEDBgEBBQeDFizfMDp0RUVuam95SEtpb3NrIDE3Q0Fubgf4d8fa439e23f45034007df813eda6a3
/#g2gDM7k99qMDxg1gwFfqgt8ndVkAAgRBAYLfJ3VZBAIBQgMDgt8ndVkGAgFCBAGEsgr_blLRmPvAfrEDogWNJQZVLHuoijr-AgIBAAEDBgEBBQeDFizfMDp0RUVuam95SEtpb3NrIDE4Q0Fubg1c6677488b17d9592032d58b7b751104
/#g2gDM7k99qMDxg1gwFfqgt8ndVkAAgRBAYLfJ3VZBAIBQgMDgt8ndVkGAgFCBAGEsgr_blLRmPvAfrEDogWNJQZVLHuoijr-AgIBAAEDBgEBBQeDFizfMDp0RUVuam95SEtpb3NrIDE5Q0Fubgb4d1fd40dac611f9231079cf756c62a9
/#g2gDM7k99qMDxg1gwFfqgt8ndVkAAgRBAYLfJ3VZBAIBQgMDgt8ndVkGAgFCBAGEsgr_blLRmPvAfrEDogWNJQZVLHuoijr-AgIBAAEDBgEBBQeDFizfMDp0RUVuam95SEtpb3NrIDIwQ0Fubg0ccca6102fc63a73e0993e54da035b16
/#g2gDM7k99qMDxg1gwFfqgt8ndVkAAgRBAYLfJ3VZBAIBQgMDgt8ndVkGAgFCBAGEsgr_blLRmPvAfrEDogWNJQZVLHuoijr-AgIBAAEDBgEBBQeDFizfMDp0RUVuam95SEtpb3NrIDIxQ0Fubg95d11181e9220487338632563f103d80
/#g2gDM7k99qMDxg1gwFfqgt8ndVkAAgRBAYLfJ3VZBAIBQgMDgt8ndVkGAgFCBAGEsgr_blLRmPvAfrEDogWNJQZVLHuoijr-AgIBAAEDBgEBBQeDFizfMDp0RUVuam95SEtpb3NrIDIyQ0Fubgbd3ee40305670fce3daf115a20a48d88
/#g2gDM7k99qMDxg1gwFfqgt8ndVkAAgRBAYLfJ3VZBAIBQgMDgt8ndVkGAgFCBAGEsgr_blLRmPvAfrEDogWNJQZVLHuoijr-AgIBAAEDBgEBBQeDFizfMDp0RUVuam95SEtpb3NrIDIzQ0Fubgc4ab04a503a8d945f99aabd34013e08b
