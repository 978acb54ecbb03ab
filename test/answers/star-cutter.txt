star: 6 squares, sells for $1.70. The cutter is yours.
    up          right       down        left
      ()        ()##        ()  ##        ()##
    ######        ####      ######      ####
    ##  ##      ####          ##          ####
