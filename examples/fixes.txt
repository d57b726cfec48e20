# This revision's left stick is upside down on our kernel.
+030000005e0400008e02000014010000,lefty:a1~

# The Retro Pad has no guide button.
+03000000790000001100000010010000,guide:

# Too many different pads share this identifier.
-03000000790000000600000010010000
