918552282d40c67acb732cb4869984bdf3bf9c4fc2722379f0c52de76c3dc455 reordered-08a17be.ttp
2b8106872adc5cf558dbedb56561f6546fad331ee65028faf04bb715d687612c tied_middle-08a17be.ttp
2c0f2e2d8c95f0390151ffceb4eb42b673e672c6e33813bb3084436a817f2f37 wide_codes-08a17be.ttp
b8af8050ae4701b14cf0ebe109fbe5829bf90abb643c691b8917fbb1d124faa5 two_pieces-08a17be.ttp
be7cf68a54171777daa8522b25d25daea4f8bc1b05acc7b10b3fe5ee676a8d03 long_setting-08a17be.ttp
104361839d72851056cf3e26e5f0c1b51ed2e422056b3871091eb906021b40ce noise-08a17be.ttp
09522bfce3e0d4643b021b33888011d88639375deeb7f1625b30b7b0b33a5400 tiny-08a17be.ttp
14cf045543ea45cf1abf331c60b44e9923c6b4b254ac4a7a2cbc7a73aa737c30 huge-08a17be.ttp
c25196e5a916f9b00cef532b7466fb90389815ffeab878ff31210d8f5b4f27d7 constant-08a17be.ttp
ddc46eb763ce4ea336389f43610ae68244109351676e87f5b4f511066794ca24 narrow_grid-08a17be.ttp
2fd3552e39f268e722e3c00c9ea4e65039b994d6e1dbd1d710cfc1596b0d0b5a wide_grid-08a17be.ttp
1557e999019b6a7f917b626afd412144d3c7b7c41b5c05449d9e23f70f80d9ad singles-08a17be.ttp
ca249bc73331f4c561764bf6d101729561614c51d837bac7edf8bdcd4397192f doubles-08a17be.ttp
8ca84b9f1d7b35a0ee7ca344d432d5c2091b066eb978f088e9cc56cfaa522deb reordered-cd1d7f7.ttp
52987370e70e8d0723033941e01ab8daed8a3554bdea8a2d35d85892e7cb5646 noise-cd1d7f7.ttp
c6750775a1de8373265d97dbad75455b33f191163f9cba5df5c0bab3001eee06 wide_codes-d8f0a7e.ttp
23211d67fdc2b4d7306e5baf5557772a37cd6ffd6024624a2ae7d355b7be061c grid_tolerance-02e59cf.ttp
9b071c302f5fd3066f958c7401195a5938ea09c45854df2e8b8b2dcee91d8960 crossing-02e59cf.ttp
d6846dccb3632368548ad768d364c453b96481820f7eed8f4c217a8a5e812097 logarithms-02e59cf.ttp
970bf4a04fd6dc293fd62c52536f7cfb1fcb066a8fdb4f5854b1aea5d64b1e75 softened-02e59cf.ttp
