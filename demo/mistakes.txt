"""
    Dear ${gest},\q
  your ${"\x4 ${drink}"} \u{d800}
    """
