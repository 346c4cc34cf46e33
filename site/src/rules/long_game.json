{"island":2027,"moves":[
{"lay":95},{"lay":96},{"lay":97},{"lay":84},{"lay":71},{"lay":57},{"lay":44},{"lay":33},{"lay":32},"harden",
{"lay":80},{"lay":93},{"lay":107},{"lay":119},{"lay":130},{"lay":118},{"lay":105},"harden",
{"lay":67},{"lay":53},{"lay":40},{"lay":29},{"lay":28},{"lay":27},{"lay":26},{"lay":25},"harden",
{"lay":80},{"lay":67},{"lay":66},{"lay":65},{"lay":64},{"lay":77},{"lay":76},{"lift":67},{"lay":62},{"lay":49},{"lay":48},{"lay":36},"harden",
{"lay":82},{"lay":69},{"lay":83},{"lay":84},{"lay":85},{"lay":86},{"lay":73},{"lay":72},"harden",
{"lay":95},{"lay":109},{"lay":122},{"lay":123},{"lay":135},{"lay":134},{"lay":133},{"lay":144},{"lay":143},{"lay":153},"harden",
{"lay":68},{"lay":54},{"lay":67},{"lay":53},{"lift":68},{"lay":40},{"lay":29},{"lay":19},{"lay":18},{"lay":9},{"lay":8},"harden",
{"lay":94},{"lay":93},{"lay":106},{"lay":105},{"lay":91},{"lay":104},{"lay":116},{"lay":117},{"lay":128},{"lay":127},"harden",
{"lay":68},"sleep",
{"lay":82},{"lay":96},{"lay":97},{"lay":98},{"lay":112},{"lay":113},{"lay":100},{"lay":99},"harden",
{"lay":94},{"lay":108},{"lay":107},{"lay":120},{"lay":132},{"lift":108},{"lay":131},{"lay":142},{"lay":151},{"lay":150},{"lay":141},"harden",
{"lay":68},{"lay":54},{"lay":42},{"lay":43},{"lay":31},{"lay":21},{"lay":20},{"lift":43},{"lay":10},{"lay":3},{"lay":11},{"lay":55},"harden",
{"lay":80},{"lay":66},{"lay":65},{"lay":52},{"lay":39},{"lay":51},{"lay":38},{"lay":50},{"lay":63},"harden",
{"lay":82},{"lay":96},{"lay":110},{"lay":123},{"lay":124},{"lay":136},{"lay":137},{"lay":125},{"lay":95},"harden"
]}
