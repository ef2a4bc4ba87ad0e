avt avtt avtn avtre arteb pbba pbbyvr puvax tbbx xvxr cnxv fcvp jbt jbc qntb snt qlxr ubzb genaal ergneq fcnm phag fyhg juber ovgpu encr encvfg crqb anmv xxx ylapu
ncr fuvg cvff shpx gjng jnax pbpx qvpx cravf nahf cbea nefrubyr nffubyr onfgneq obyybpx cevpx chffl
