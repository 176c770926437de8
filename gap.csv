account,exit,duration,cpu,memory_kb,command
shop,1798761902.000000,2.000000,1.000000,40000,
shop,1798762502.000000,2.000000,1.000000,40000,
shop,1798763102.000000,2.000000,1.000000,40000,
shop,1798763702.000000,2.000000,1.000000,40000,
shop,1798764302.000000,2.000000,1.000000,40000,
shop,1798764902.000000,2.000000,1.000000,40000,
shop,1798765502.000000,2.000000,1.000000,40000,
shop,1798766102.000000,2.000000,1.000000,40000,
shop,1798766702.000000,2.000000,1.000000,40000,
shop,1798767302.000000,2.000000,1.000000,40000,
shop,1798767902.000000,2.000000,1.000000,40000,
shop,1798768502.000000,2.000000,1.000000,40000,
shop,1798769102.000000,2.000000,1.000000,40000,
shop,1798769702.000000,2.000000,1.000000,40000,
shop,1798770302.000000,2.000000,1.000000,40000,
shop,1798770902.000000,2.000000,1.000000,40000,
shop,1798771502.000000,2.000000,1.000000,40000,
shop,1798772102.000000,2.000000,1.000000,40000,
shop,1798772702.000000,2.000000,1.000000,40000,
shop,1798773302.000000,2.000000,1.000000,40000,
shop,1798773902.000000,2.000000,1.000000,40000,
shop,1798774502.000000,2.000000,1.000000,40000,
shop,1798775102.000000,2.000000,1.000000,40000,
shop,1798775702.000000,2.000000,1.000000,40000,
shop,1798776302.000000,2.000000,1.000000,40000,
shop,1798776902.000000,2.000000,1.000000,40000,
shop,1798777502.000000,2.000000,1.000000,40000,
shop,1798778102.000000,2.000000,1.000000,40000,
shop,1798778702.000000,2.000000,1.000000,40000,
shop,1798779302.000000,2.000000,1.000000,40000,
shop,1798779902.000000,2.000000,1.000000,40000,
shop,1798780502.000000,2.000000,1.000000,40000,
shop,1798781102.000000,2.000000,1.000000,40000,
shop,1798781702.000000,2.000000,1.000000,40000,
shop,1798782302.000000,2.000000,1.000000,40000,
shop,1798782902.000000,2.000000,1.000000,40000,
shop,1798783502.000000,2.000000,1.000000,40000,
shop,1798784102.000000,2.000000,1.000000,40000,
shop,1798784702.000000,2.000000,1.000000,40000,
shop,1798785302.000000,2.000000,1.000000,40000,
shop,1798785902.000000,2.000000,1.000000,40000,
shop,1798786502.000000,2.000000,1.000000,40000,
shop,1798787102.000000,2.000000,1.000000,40000,
shop,1798787702.000000,2.000000,1.000000,40000,
shop,1798788302.000000,2.000000,1.000000,40000,
shop,1798788902.000000,2.000000,1.000000,40000,
shop,1798789502.000000,2.000000,1.000000,40000,
shop,1798790102.000000,2.000000,1.000000,40000,
shop,1798790702.000000,2.000000,1.000000,40000,
shop,1798791302.000000,2.000000,1.000000,40000,
shop,1798791902.000000,2.000000,1.000000,40000,
shop,1798792502.000000,2.000000,1.000000,40000,
shop,1798793102.000000,2.000000,1.000000,40000,
shop,1798793702.000000,2.000000,1.000000,40000,
shop,1798794302.000000,2.000000,1.000000,40000,
shop,1798794902.000000,2.000000,1.000000,40000,
shop,1798795502.000000,2.000000,1.000000,40000,
shop,1798796102.000000,2.000000,1.000000,40000,
shop,1798796702.000000,2.000000,1.000000,40000,
shop,1798797302.000000,2.000000,1.000000,40000,
shop,1798797902.000000,2.000000,1.000000,40000,
shop,1798798502.000000,2.000000,1.000000,40000,
shop,1798799102.000000,2.000000,1.000000,40000,
shop,1798799702.000000,2.000000,1.000000,40000,
shop,1798800302.000000,2.000000,1.000000,40000,
shop,1798800902.000000,2.000000,1.000000,40000,
shop,1798801502.000000,2.000000,1.000000,40000,
shop,1798802102.000000,2.000000,1.000000,40000,
shop,1798802702.000000,2.000000,1.000000,40000,
shop,1798803302.000000,2.000000,1.000000,40000,
shop,1798803902.000000,2.000000,1.000000,40000,
shop,1798804502.000000,2.000000,1.000000,40000,
shop,1798805102.000000,2.000000,1.000000,40000,
shop,1798805702.000000,2.000000,1.000000,40000,
shop,1798806302.000000,2.000000,1.000000,40000,
shop,1798806902.000000,2.000000,1.000000,40000,
shop,1798807502.000000,2.000000,1.000000,40000,
shop,1798808102.000000,2.000000,1.000000,40000,
shop,1798808702.000000,2.000000,1.000000,40000,
shop,1798809302.000000,2.000000,1.000000,40000,
shop,1798809902.000000,2.000000,1.000000,40000,
shop,1798810502.000000,2.000000,1.000000,40000,
shop,1798811102.000000,2.000000,1.000000,40000,
shop,1798811702.000000,2.000000,1.000000,40000,
shop,1798812302.000000,2.000000,1.000000,40000,
shop,1798812902.000000,2.000000,1.000000,40000,
shop,1798813502.000000,2.000000,1.000000,40000,
shop,1798814102.000000,2.000000,1.000000,40000,
shop,1798814702.000000,2.000000,1.000000,40000,
shop,1798815302.000000,2.000000,1.000000,40000,
shop,1798815902.000000,2.000000,1.000000,40000,
shop,1798816502.000000,2.000000,1.000000,40000,
shop,1798817102.000000,2.000000,1.000000,40000,
shop,1798817702.000000,2.000000,1.000000,40000,
shop,1798818302.000000,2.000000,1.000000,40000,
shop,1798818902.000000,2.000000,1.000000,40000,
shop,1798819502.000000,2.000000,1.000000,40000,
shop,1798820102.000000,2.000000,1.000000,40000,
shop,1798820702.000000,2.000000,1.000000,40000,
shop,1798821302.000000,2.000000,1.000000,40000,
shop,1798821902.000000,2.000000,1.000000,40000,
shop,1798822502.000000,2.000000,1.000000,40000,
shop,1798823102.000000,2.000000,1.000000,40000,
shop,1798823702.000000,2.000000,1.000000,40000,
shop,1798824302.000000,2.000000,1.000000,40000,
shop,1798824902.000000,2.000000,1.000000,40000,
shop,1798825502.000000,2.000000,1.000000,40000,
shop,1798826102.000000,2.000000,1.000000,40000,
shop,1798826702.000000,2.000000,1.000000,40000,
shop,1798827302.000000,2.000000,1.000000,40000,
shop,1798827902.000000,2.000000,1.000000,40000,
shop,1798828502.000000,2.000000,1.000000,40000,
shop,1798829102.000000,2.000000,1.000000,40000,
shop,1798829702.000000,2.000000,1.000000,40000,
shop,1798830302.000000,2.000000,1.000000,40000,
shop,1798830902.000000,2.000000,1.000000,40000,
shop,1798831502.000000,2.000000,1.000000,40000,
shop,1798832102.000000,2.000000,1.000000,40000,
shop,1798832702.000000,2.000000,1.000000,40000,
shop,1798833302.000000,2.000000,1.000000,40000,
shop,1798833902.000000,2.000000,1.000000,40000,
shop,1798834502.000000,2.000000,1.000000,40000,
shop,1798835102.000000,2.000000,1.000000,40000,
shop,1798835702.000000,2.000000,1.000000,40000,
shop,1798836302.000000,2.000000,1.000000,40000,
shop,1798836902.000000,2.000000,1.000000,40000,
shop,1798837502.000000,2.000000,1.000000,40000,
shop,1798838102.000000,2.000000,1.000000,40000,
shop,1798838702.000000,2.000000,1.000000,40000,
shop,1798839302.000000,2.000000,1.000000,40000,
shop,1798839902.000000,2.000000,1.000000,40000,
shop,1798840502.000000,2.000000,1.000000,40000,
shop,1798841102.000000,2.000000,1.000000,40000,
shop,1798841702.000000,2.000000,1.000000,40000,
shop,1798842302.000000,2.000000,1.000000,40000,
shop,1798842902.000000,2.000000,1.000000,40000,
shop,1798843502.000000,2.000000,1.000000,40000,
shop,1798844102.000000,2.000000,1.000000,40000,
shop,1798844702.000000,2.000000,1.000000,40000,
shop,1798845302.000000,2.000000,1.000000,40000,
shop,1798845902.000000,2.000000,1.000000,40000,
shop,1798846502.000000,2.000000,1.000000,40000,
shop,1798847102.000000,2.000000,1.000000,40000,
shop,1798847702.000000,2.000000,1.000000,40000,
shop,1798934702.000000,2.000000,1.000000,40000,
shop,1798935302.000000,2.000000,1.000000,40000,
shop,1798935902.000000,2.000000,1.000000,40000,
shop,1798936502.000000,2.000000,1.000000,40000,
shop,1798937102.000000,2.000000,1.000000,40000,
shop,1798937702.000000,2.000000,1.000000,40000,
shop,1798938302.000000,2.000000,1.000000,40000,
shop,1798938902.000000,2.000000,1.000000,40000,
shop,1798939502.000000,2.000000,1.000000,40000,
shop,1798940102.000000,2.000000,1.000000,40000,
shop,1798940702.000000,2.000000,1.000000,40000,
shop,1798941302.000000,2.000000,1.000000,40000,
shop,1798941902.000000,2.000000,1.000000,40000,
shop,1798942502.000000,2.000000,1.000000,40000,
shop,1798943102.000000,2.000000,1.000000,40000,
shop,1798943702.000000,2.000000,1.000000,40000,
shop,1798944302.000000,2.000000,1.000000,40000,
shop,1798944902.000000,2.000000,1.000000,40000,
shop,1798945502.000000,2.000000,1.000000,40000,
shop,1798946102.000000,2.000000,1.000000,40000,
shop,1798946702.000000,2.000000,1.000000,40000,
shop,1798947302.000000,2.000000,1.000000,40000,
shop,1798947902.000000,2.000000,1.000000,40000,
shop,1798948502.000000,2.000000,1.000000,40000,
shop,1798949102.000000,2.000000,1.000000,40000,
shop,1798949702.000000,2.000000,1.000000,40000,
shop,1798950302.000000,2.000000,1.000000,40000,
shop,1798950902.000000,2.000000,1.000000,40000,
shop,1798951502.000000,2.000000,1.000000,40000,
shop,1798952102.000000,2.000000,1.000000,40000,
shop,1798952702.000000,2.000000,1.000000,40000,
shop,1798953302.000000,2.000000,1.000000,40000,
shop,1798953902.000000,2.000000,1.000000,40000,
shop,1798954502.000000,2.000000,1.000000,40000,
shop,1798955102.000000,2.000000,1.000000,40000,
shop,1798955702.000000,2.000000,1.000000,40000,
shop,1798956302.000000,2.000000,1.000000,40000,
shop,1798956902.000000,2.000000,1.000000,40000,
shop,1798957502.000000,2.000000,1.000000,40000,
shop,1798958102.000000,2.000000,1.000000,40000,
shop,1798958702.000000,2.000000,1.000000,40000,
shop,1798959302.000000,2.000000,1.000000,40000,
shop,1798959902.000000,2.000000,1.000000,40000,
shop,1798960502.000000,2.000000,1.000000,40000,
shop,1798961102.000000,2.000000,1.000000,40000,
shop,1798961702.000000,2.000000,1.000000,40000,
shop,1798962302.000000,2.000000,1.000000,40000,
shop,1798962902.000000,2.000000,1.000000,40000,
shop,1798963502.000000,2.000000,1.000000,40000,
shop,1798964102.000000,2.000000,1.000000,40000,
shop,1798964702.000000,2.000000,1.000000,40000,
shop,1798965302.000000,2.000000,1.000000,40000,
shop,1798965902.000000,2.000000,1.000000,40000,
shop,1798966502.000000,2.000000,1.000000,40000,
shop,1798967102.000000,2.000000,1.000000,40000,
shop,1798967702.000000,2.000000,1.000000,40000,
shop,1798968302.000000,2.000000,1.000000,40000,
shop,1798968902.000000,2.000000,1.000000,40000,
shop,1798969502.000000,2.000000,1.000000,40000,
shop,1798970102.000000,2.000000,1.000000,40000,
shop,1798970702.000000,2.000000,1.000000,40000,
shop,1798971302.000000,2.000000,1.000000,40000,
shop,1798971902.000000,2.000000,1.000000,40000,
shop,1798972502.000000,2.000000,1.000000,40000,
shop,1798973102.000000,2.000000,1.000000,40000,
shop,1798973702.000000,2.000000,1.000000,40000,
shop,1798974302.000000,2.000000,1.000000,40000,
shop,1798974902.000000,2.000000,1.000000,40000,
shop,1798975502.000000,2.000000,1.000000,40000,
shop,1798976102.000000,2.000000,1.000000,40000,
shop,1798976702.000000,2.000000,1.000000,40000,
shop,1798977302.000000,2.000000,1.000000,40000,
shop,1798977902.000000,2.000000,1.000000,40000,
shop,1798978502.000000,2.000000,1.000000,40000,
shop,1798979102.000000,2.000000,1.000000,40000,
shop,1798979702.000000,2.000000,1.000000,40000,
shop,1798980302.000000,2.000000,1.000000,40000,
shop,1798980902.000000,2.000000,1.000000,40000,
shop,1798981502.000000,2.000000,1.000000,40000,
shop,1798982102.000000,2.000000,1.000000,40000,
shop,1798982702.000000,2.000000,1.000000,40000,
shop,1798983302.000000,2.000000,1.000000,40000,
shop,1798983902.000000,2.000000,1.000000,40000,
shop,1798984502.000000,2.000000,1.000000,40000,
shop,1798985102.000000,2.000000,1.000000,40000,
shop,1798985702.000000,2.000000,1.000000,40000,
shop,1798986302.000000,2.000000,1.000000,40000,
shop,1798986902.000000,2.000000,1.000000,40000,
shop,1798987502.000000,2.000000,1.000000,40000,
shop,1798988102.000000,2.000000,1.000000,40000,
shop,1798988702.000000,2.000000,1.000000,40000,
shop,1798989302.000000,2.000000,1.000000,40000,
shop,1798989902.000000,2.000000,1.000000,40000,
shop,1798990502.000000,2.000000,1.000000,40000,
shop,1798991102.000000,2.000000,1.000000,40000,
shop,1798991702.000000,2.000000,1.000000,40000,
shop,1798992302.000000,2.000000,1.000000,40000,
shop,1798992902.000000,2.000000,1.000000,40000,
shop,1798993502.000000,2.000000,1.000000,40000,
shop,1798994102.000000,2.000000,1.000000,40000,
shop,1798994702.000000,2.000000,1.000000,40000,
shop,1798995302.000000,2.000000,1.000000,40000,
shop,1798995902.000000,2.000000,1.000000,40000,
shop,1798996502.000000,2.000000,1.000000,40000,
shop,1798997102.000000,2.000000,1.000000,40000,
shop,1798997702.000000,2.000000,1.000000,40000,
shop,1798998302.000000,2.000000,1.000000,40000,
shop,1798998902.000000,2.000000,1.000000,40000,
shop,1798999502.000000,2.000000,1.000000,40000,
shop,1799000102.000000,2.000000,1.000000,40000,
shop,1799000702.000000,2.000000,1.000000,40000,
shop,1799001302.000000,2.000000,1.000000,40000,
shop,1799001902.000000,2.000000,1.000000,40000,
shop,1799002502.000000,2.000000,1.000000,40000,
shop,1799003102.000000,2.000000,1.000000,40000,
shop,1799003702.000000,2.000000,1.000000,40000,
shop,1799004302.000000,2.000000,1.000000,40000,
shop,1799004902.000000,2.000000,1.000000,40000,
shop,1799005502.000000,2.000000,1.000000,40000,
shop,1799006102.000000,2.000000,1.000000,40000,
shop,1799006702.000000,2.000000,1.000000,40000,
shop,1799007302.000000,2.000000,1.000000,40000,
shop,1799007902.000000,2.000000,1.000000,40000,
shop,1799008502.000000,2.000000,1.000000,40000,
shop,1799009102.000000,2.000000,1.000000,40000,
shop,1799009702.000000,2.000000,1.000000,40000,
shop,1799010302.000000,2.000000,1.000000,40000,
shop,1799010902.000000,2.000000,1.000000,40000,
shop,1799011502.000000,2.000000,1.000000,40000,
shop,1799012102.000000,2.000000,1.000000,40000,
shop,1799012702.000000,2.000000,1.000000,40000,
shop,1799013302.000000,2.000000,1.000000,40000,
shop,1799013902.000000,2.000000,1.000000,40000,
shop,1799014502.000000,2.000000,1.000000,40000,
shop,1799015102.000000,2.000000,1.000000,40000,
shop,1799015702.000000,2.000000,1.000000,40000,
shop,1799016302.000000,2.000000,1.000000,40000,
shop,1799016902.000000,2.000000,1.000000,40000,
shop,1799017502.000000,2.000000,1.000000,40000,
shop,1799018102.000000,2.000000,1.000000,40000,
shop,1799018702.000000,2.000000,1.000000,40000,
shop,1799019302.000000,2.000000,1.000000,40000,
shop,1799019902.000000,2.000000,1.000000,40000,
shop,1799020502.000000,2.000000,1.000000,40000,
