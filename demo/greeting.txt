"""
    Dear ${guest},
    \tyour ${"{hot} ${drink}"} is in ${r"C:\kitchen"} \u{2615}
    """
