# Every revision's left stick is upside down, including those that the community adds later.
+model:030000005e0400008e02000014010000,lefty:a1~

# We don't support this vendor's pads.
-vendor:0079

# The handheld's own pad.
19000000010000000100000001010000,Handheld,a:b0,b:b1,x:b2,y:b3,platform:Linux,
