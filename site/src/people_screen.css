.person { gap: 0; padding-block: .3rem }
