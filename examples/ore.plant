# A small grinding circuit, in the order that the message visits it.
shared stop 1 = 00

station crusher windows 3
  command stop
  command speed 2 = 01f4
  command gap 2 = 0096
  reading current 2 = 0a3c

station belt windows 2
  command stop
  command speed 2 = 0078
  reading tonnage 4 = 000186a0

station mill windows 3
  command water 2 = 012c
  command stop
  reading power 2 = 1388

station sump windows 1
  reading level 2 = 02ee
