rabbit: 8 squares, sells for $2.80. The cutter is yours.
    up          right       down        left
    ()  ##        ()####      ()        ()####
    ##  ##      ####        ######          ####
    ######        ######    ##  ##      ######
      ##                    ##  ##
