--seed 113
a7a7b538
2:4864 3:c5e8 3:d63a 2:93d6 2:8936 2:8e27

--seed 21 --steps 1 -n 56
62ce7fa1
1:b858 1:8509 1:d63c 1:c371 1:e260 1:43cf 1:6b13 1:2449 1:1dd3 1:c136 1:b858 1:3aa6 1:15dc 1:a503
1:b022 1:8877 1:f93f 1:64f8 1:2837 1:4eb5 1:b858 1:42ab 1:ea14 1:c784 1:20b1 1:dd7f 1:b858 1:8877
1:d63c 1:e7a9 1:494b 1:b7d9 1:494b 1:ef57 1:20b1 1:dd7f 1:532b 1:0323 1:15dc 1:04e6 1:ee53 1:22ff
1:e14b 1:2a1f 1:dd47 1:e0dc 1:305b 1:f769 1:1dd3 1:a6f6 1:2837 1:cc21 1:9dd2 1:19ba 1:dd90 1:6a1a

--seed 22 --steps 2 -n 56
cb9495c5
2:4864 2:93d6 1:b858 2:d525 2:8936 1:c784 2:9425 2:73e0 2:4b15 2:e44c 2:381d 2:93d6 1:b858 2:2263
2:ca83 2:15fd 2:71a6 2:bb57 2:8bdb 2:18fc 2:9377 2:23b1 2:d6d1 2:7f70 2:4b23 2:7974 2:8936 2:4dc3
2:4864 2:f610 2:73bc 2:18fc 2:7378 2:50ff 2:4b15 2:b264 2:4eb8 2:770b 2:79cd 2:2e4a 2:bcee 1:3aa6
2:381d 2:d525 2:02b9 1:c136 2:79cd 1:c7e2 2:4eb8 2:7a28 2:f75e 2:bf5c 2:67c3 2:8653 2:7378 2:9f58

--seed 23 --steps 3 -n 56
4ba206f1
2:4864 2:d525 3:bf4c 2:ac04 1:b858 2:e163 2:fc59 1:c784 2:71a6 2:93d6 2:40f2 3:8ed3 2:dc1c 2:7cd9
2:f2b4 2:d525 3:b902 3:6624 2:1c5a 2:3014 2:2b01 2:a2cc 3:3607 2:75fd 2:4eb8 3:9295 2:f75e 3:5ad2
2:3f17 2:a800 2:86d8 2:50ff 2:79cd 2:8c5f 3:bf4c 2:d43e 3:7054 2:15fd 2:35b0 3:2877 2:4eb8 2:d525
2:67c3 2:23b1 2:b4af 2:f610 3:1ab1 2:bb57 2:4864 2:db02 2:40f2 2:3014 2:1c5a 2:93d6 2:0d85 2:7f70

--seed 24 --steps 4 -n 56
63891e9f
4:c468 1:c784 3:bf4c 3:9295 2:dc1c 2:b264 2:3ce8 2:f142 2:4052 4:0b10 3:a453 4:e2fb 4:fb79 2:93d6
2:4864 2:23b1 2:9425 4:01a6 4:fe3d 2:db20 2:40f2 1:0fc8 4:2073 2:754a 2:ca83 2:23b1 4:2412 2:0509
4:02c3 2:92f3 2:dc1c 2:4dc3 2:7378 2:7974 3:e59e 2:23b1 4:69dc 2:4085 2:d78e 2:e44c 1:b858 2:bb57
2:1c5a 3:c9db 2:0d85 2:3014 3:7906 2:23b1 2:4943 2:93d6 4:02c3 1:42ab 4:4fb5 3:7802 4:9c5c 3:9b6c

--seed 25 --steps 5 -n 56
fe8861cd
4:acbe 4:19ff 2:0803 3:311d 2:381d 2:5931 1:b858 2:d525 4:d739 2:4085 4:46ec 3:b557 3:5968 2:bb57
2:8bdb 2:93d6 4:5d53 3:5ad2 2:9425 2:f610 3:829d 2:93d6 4:4fb5 2:23b1 2:f75e 2:7043 3:f9a0 2:3014
2:4eb8 1:c784 2:2b01 2:d525 5:90b0 2:4dc3 3:09a3 2:db20 4:02c3 2:7cd9 3:3bc2 2:23b1 2:40f2 4:f997
2:4dab 2:0509 2:b4af 3:caa1 4:73d1 2:7cd9 2:1c5a 3:12bf 4:4fb5 2:ac04 2:67c3 2:aca2 3:61ee 2:3014

--seed 26 --steps 6 -n 56
b4636474
4:e567 2:770b 6:b588 2:93d6 3:6aa1 3:7230 2:4864 2:db20 2:4eb8 2:b264 2:fe17 3:c130 2:1400 4:154f
5:0f1d 3:8b3a 2:2b01 2:d43e 5:2696 2:f56a 5:a7b0 2:93d6 2:381d 3:5750 4:bd2d 2:11a4 6:cdbd 2:b264
2:4b15 4:a0e9 2:4864 2:db20 2:9425 2:73e0 2:1c5a 2:bf5c 3:cd6b 4:4808 4:2073 4:fd43 2:71a6 2:754a
2:ca83 2:4dc3 2:4b23 2:7a98 5:4d0b 2:b4c7 4:3581 2:bfdd 2:b4af 2:4085 2:dc1c 2:3b33 5:5a89 3:8151

--seed 33 --steps 3 --shape square -n 112
4ae56794
3:b902 2:4b23 2:9425 2:4864 2:ca83 3:02a8 2:6081 2:381d 2:8936 2:4943 3:5968 2:4b23 3:d2ae 3:10ca
2:f75e 2:6491 3:269f 3:5f13 2:67c3 3:3bc2 2:79cd 3:1ab1 2:2ea3 3:bf4c 2:4eb8 2:02b9 2:40f2 2:2b01
1:b858 2:79cd 2:0d85 2:cf52 3:d2da 3:71f5 2:381d 3:e376 2:fc59 2:02b9 2:4864 2:1712 2:3ce8 2:7446
3:b902 3:4b65 2:fe17 2:7378 3:10f9 3:a453 2:4943 2:4eb8 2:1c5a 3:5ed2 2:79cd 3:5968 2:381d 2:73bc
3:7116 2:fc59 2:6239 3:9981 3:7420 2:cf52 3:07bf 2:06e0 3:8cc3 2:02b9 2:381d 2:4eb8 2:7378 3:5ed2
3:b5e4 3:69b9 2:c3e5 2:6081 2:fc59 2:8810 2:3ce8 2:1400 2:dc1c 2:f75e 3:ac2e 1:dd90 3:a750 2:32f6
2:381d 3:a453 3:6a4e 2:02b9 2:01a0 2:4eb8 2:8bdb 2:9b48 3:10f9 3:156c 3:93fe 2:d327 2:98ce 2:5072
2:8936 2:40f2 2:1c5a 2:f75e 3:10f9 3:7ba8 2:1400 3:4d68 3:fc30 3:40ce 2:35b0 2:dfe8 3:9cf4 2:f75e

--seed 36 --steps 6 --shape square -n 112
ce75f5d3
5:beee 2:4864 5:5a89 2:4b23 4:c468 3:bf4c 2:40f2 3:b902 2:35b0 5:1e66 6:b588 2:3ce8 2:67c3 2:7378
2:4eb8 2:ca83 4:fe3d 2:1c5a 2:d213 2:0d85 4:acbe 2:35b0 4:b576 4:c45f 3:89d8 2:a890 5:8a62 2:5a0d
2:8bdb 4:fe3d 4:5d6b 2:381d 2:6491 3:10f9 3:dde3 4:fb79 5:b539 2:1400 2:69d7 1:b858 2:1400 3:e5ac
2:1c5a 2:40f2 4:865f 3:1232 3:ac2e 3:5c69 2:7378 2:4864 4:2073 2:4b23 2:4943 4:756b 3:3607 4:c3b5
6:a8e6 5:76a4 2:3ce8 2:b4af 4:278a 2:79cd 4:09a8 2:fe17 4:bd2d 3:8b2d 2:f131 5:82df 4:6407 6:27f9
2:2b01 2:4dab 2:02b9 4:e644 2:3ce8 2:eae2 2:f75e 5:95e7 5:ea5a 2:381d 2:8936 4:58ff 2:cf52 6:91b6
6:0a00 2:fc59 2:8bdb 4:69dc 2:d327 5:cdaa 5:3221 5:7479 3:72d0 3:e203 6:a462 2:381d 2:79cd 3:d63a
2:f75e 2:86d8 3:b902 3:829d 5:92dd 6:bb7f 5:c39d 2:4b23 2:1c5a 2:02b9 4:58ff 5:bbb2 2:fc59 4:4dde

--seed 33 --steps 3 --shape hexagon -n 112
e096f81c
2:93d6 3:29c6 2:d525 2:7a98 2:db02 2:7f70 2:4085 2:754a 2:bb57 2:23b1 3:2877 2:db20 2:d525 3:4e81
1:c784 2:f808 2:ad37 2:2e4a 2:0a24 2:75fd 2:7cd9 2:4dc3 1:cf8b 2:d525 2:aca2 2:7e15 2:e27c 2:3014
2:bf5c 2:73e0 3:dc52 2:8653 2:79cb 2:0509 1:8509 3:4c9c 2:23b1 2:3014 2:bf5c 3:8b3a 1:e7a9 2:069f
2:db20 3:0fb9 2:18fc 3:8d92 2:b264 2:f808 3:b540 2:91dc 2:4085 1:dd7f 2:79cb 2:23b1 2:c02b 3:9340
2:d525 2:3014 3:038c 2:7cd9 2:8653 2:f808 3:918d 3:7161 2:f75f 2:9566 2:f56a 2:8e27 2:483c 2:e4b6
2:18fc 2:3b33 3:8151 2:754a 2:09a0 2:23b1 2:754a 2:b4c7 1:70d8 2:0c78 2:483c 2:0381 2:bf5c 3:9295
2:da03 2:bb57 2:f56a 2:23b1 3:3251 2:79cb 2:b264 2:a2cc 2:8653 1:dd7f 1:64f8 2:93d6 3:6c12 2:95f5
3:e906 2:da03 2:11a4 2:bf5c 2:50ff 2:b264 2:23b1 2:2263 2:9566 3:ce10 3:3209 2:93d6 2:4ebc 3:5f27

--seed 36 --steps 6 --shape hexagon -n 112
76454ce4
4:a54a 2:93d6 3:5ad2 2:0c78 2:11a4 2:9d6a 2:4085 2:2263 2:0a24 1:c784 2:d525 2:3c7d 2:2e4a 2:f56a
1:b838 2:ad37 2:18fc 2:7f70 4:ebac 2:23b1 1:8509 3:d0b3 4:8da9 5:2b34 2:f56a 2:4085 4:19ff 2:e44c
2:38c4 2:770b 2:f808 2:db20 2:d525 4:4433 1:cf8b 3:0fb9 2:7974 3:caa1 4:1ede 2:aca2 2:e44c 2:23b1
4:c51f 2:d525 2:11a4 1:ef57 3:6a38 2:ccd6 4:5fa7 2:f56a 2:db20 4:5a4f 2:b264 2:241d 3:dc52 2:e163
2:73e0 4:f071 2:a2cc 2:3bb8 4:19ff 2:b264 2:7d84 2:0b04 2:3b33 2:79cb 2:d43e 2:bb57 2:b264 2:03e3
2:f808 2:b95e 2:b264 5:a750 2:bf5c 2:f79f 1:4537 2:bb57 2:50ff 2:d525 5:a43a 2:7745 2:23b1 4:8f80
2:6273 2:23b1 3:4990 2:7d74 2:3014 2:50ff 2:75fd 3:c130 2:7a98 2:f142 4:d199 2:b264 2:b4c7 4:0141
2:4085 4:0b10 4:3241 2:23b1 4:aef6 1:42ab 2:b264 2:a800 2:6b5c 2:f56a 1:8b1e 3:6e03 3:2541 2:11a4
