# Linux
030000005e0400008e02000010010000,Xbox 360 Controller,a:b0,b:b1,guide:b8,dpup:h0.1,dpdown:h0.4,leftx:a0,lefty:a1,lefttrigger:a2,platform:Linux,
030000005e0400008e02000014010000,Xbox 360 Controller,a:b0,b:b1,guide:b8,dpup:h0.1,dpdown:h0.4,leftx:a0,lefty:a1,lefttrigger:a2,platform:Linux,
03000000790000001100000010010000,Retro Pad,a:b2,b:b1,back:b8,guide:b8,dpup:-a1,dpdown:+a1,platform:Linux,
03000000790000000600000010010000,Generic Joystick,a:b2,b:b1,platform:Linux,
