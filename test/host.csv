account,exit,duration,cpu,memory_kb,command
shop,1798761729,2,1,40000,php
blog,1798761994,3,2,30000,php
shop,1798762329,2,1,40000,php
shop,1798762929,2,1,40000,php
photos,1798763104,4,3,60000,thumbs.sh
blog,1798763194,3,2,30000,php
shop,1798763529,2,1,40000,php
shop,1798764129,2,1,40000,php
blog,1798764394,3,2,30000,php
wiki,1798764421,1,1,20000,python
shop,1798764729,2,1,40000,php
shop,1798765329,2,1,40000,php
blog,1798765594,3,2,30000,php
shop,1798765929,2,1,40000,php
shop,1798766529,2,1,40000,php
photos,1798766704,4,3,60000,thumbs.sh
blog,1798766794,3,2,30000,php
shop,1798767129,2,1,40000,php
shop,1798767729,2,1,40000,php
sync,1798767780,180,170,50000,rsync
blog,1798767994,3,2,30000,php
shop,1798768329,2,1,40000,php
shop,1798768929,2,1,40000,php
blog,1798769194,3,2,30000,php
shop,1798769529,2,1,40000,php
shop,1798770129,2,1,40000,php
photos,1798770304,4,3,60000,thumbs.sh
blog,1798770394,3,2,30000,php
shop,1798770729,2,1,40000,php
shop,1798771329,2,1,40000,php
index,1798771380,180,165,50000,indexer
blog,1798771594,3,2,30000,php
shop,1798771929,2,1,40000,php
shop,1798772529,2,1,40000,php
blog,1798772794,3,2,30000,php
backup,1798772940,540,530,100000,gzip
backup,1798772940,540,500,100000,mysqldump
shop,1798773129,2,1,40000,php
shop,1798773729,2,1,40000,php
photos,1798773904,4,3,60000,thumbs.sh
blog,1798773994,3,2,30000,php
shop,1798774329,2,1,40000,php
shop,1798774929,2,1,40000,php
blog,1798775194,3,2,30000,php
shop,1798775529,2,1,40000,php
shop,1798776129,2,1,40000,php
blog,1798776394,3,2,30000,php
shop,1798776729,2,1,40000,php
shop,1798777329,2,1,40000,php
photos,1798777504,4,3,60000,thumbs.sh
blog,1798777594,3,2,30000,php
shop,1798777929,2,1,40000,php
shop,1798778529,2,1,40000,php
blog,1798778794,3,2,30000,php
shop,1798779129,2,1,40000,php
shop,1798779729,2,1,40000,php
blog,1798779994,3,2,30000,php
shop,1798780329,2,1,40000,php
shop,1798780929,2,1,40000,php
photos,1798781104,4,3,60000,thumbs.sh
blog,1798781194,3,2,30000,php
shop,1798781529,2,1,40000,php
shop,1798782129,2,1,40000,php
sync,1798782180,180,170,50000,rsync
blog,1798782394,3,2,30000,php
shop,1798782729,2,1,40000,php
shop,1798783329,2,1,40000,php
blog,1798783594,3,2,30000,php
shop,1798783929,2,1,40000,php
shop,1798784529,2,1,40000,php
photos,1798784704,4,3,60000,thumbs.sh
blog,1798784794,3,2,30000,php
shop,1798785129,2,1,40000,php
shop,1798785729,2,1,40000,php
blog,1798785994,3,2,30000,php
wiki,1798786021,1,1,20000,python
shop,1798786329,2,1,40000,php
shop,1798786929,2,1,40000,php
blog,1798787194,3,2,30000,php
shop,1798787529,2,1,40000,php
shop,1798788129,2,1,40000,php
photos,1798788304,4,3,60000,thumbs.sh
blog,1798788394,3,2,30000,php
shop,1798788729,2,1,40000,php
shop,1798789329,2,1,40000,php
blog,1798789594,3,2,30000,php
shop,1798789929,2,1,40000,php
shop,1798790529,2,1,40000,php
blog,1798790794,3,2,30000,php
shop,1798791129,2,1,40000,php
shop,1798791729,2,1,40000,php
photos,1798791904,4,3,60000,thumbs.sh
blog,1798791994,3,2,30000,php
shop,1798792329,2,1,40000,php
shop,1798792929,2,1,40000,php
blog,1798793194,3,2,30000,php
shop,1798793529,2,1,40000,php
shop,1798794129,2,1,40000,php
blog,1798794394,3,2,30000,php
shop,1798794729,2,1,40000,php
shop,1798795329,2,1,40000,php
photos,1798795504,4,3,60000,thumbs.sh
blog,1798795594,3,2,30000,php
shop,1798795929,2,1,40000,php
shop,1798796529,2,1,40000,php
sync,1798796580,180,170,50000,rsync
blog,1798796794,3,2,30000,php
shop,1798797129,2,1,40000,php
shop,1798797729,2,1,40000,php
blog,1798797994,3,2,30000,php
shop,1798798329,2,1,40000,php
shop,1798798929,2,1,40000,php
photos,1798799104,4,3,60000,thumbs.sh
blog,1798799194,3,2,30000,php
shop,1798799529,2,1,40000,php
shop,1798800129,2,1,40000,php
blog,1798800394,3,2,30000,php
shop,1798800729,2,1,40000,php
shop,1798801329,2,1,40000,php
blog,1798801594,3,2,30000,php
shop,1798801929,2,1,40000,php
shop,1798802529,2,1,40000,php
photos,1798802704,4,3,60000,thumbs.sh
blog,1798802794,3,2,30000,php
shop,1798803129,2,1,40000,php
shop,1798803729,2,1,40000,php
index,1798803780,180,165,50000,indexer
blog,1798803994,3,2,30000,php
shop,1798804329,2,1,40000,php
shop,1798804929,2,1,40000,php
blog,1798805194,3,2,30000,php
shop,1798805529,2,1,40000,php
shop,1798806129,2,1,40000,php
photos,1798806304,4,3,60000,thumbs.sh
blog,1798806394,3,2,30000,php
shop,1798806729,2,1,40000,php
shop,1798807329,2,1,40000,php
blog,1798807594,3,2,30000,php
wiki,1798807621,1,1,20000,python
shop,1798807929,2,1,40000,php
shop,1798808529,2,1,40000,php
blog,1798808794,3,2,30000,php
shop,1798809129,2,1,40000,php
shop,1798809729,2,1,40000,php
photos,1798809904,4,3,60000,thumbs.sh
blog,1798809994,3,2,30000,php
shop,1798810329,2,1,40000,php
shop,1798810929,2,1,40000,php
sync,1798810980,180,170,50000,rsync
blog,1798811194,3,2,30000,php
shop,1798811529,2,1,40000,php
shop,1798812129,2,1,40000,php
blog,1798812394,3,2,30000,php
shop,1798812729,2,1,40000,php
shop,1798813329,2,1,40000,php
photos,1798813504,4,3,60000,thumbs.sh
blog,1798813594,3,2,30000,php
shop,1798813929,2,1,40000,php
shop,1798814529,2,1,40000,php
blog,1798814794,3,2,30000,php
shop,1798815129,2,1,40000,php
shop,1798815729,2,1,40000,php
blog,1798815994,3,2,30000,php
shop,1798816329,2,1,40000,php
shop,1798816929,2,1,40000,php
photos,1798817104,4,3,60000,thumbs.sh
blog,1798817194,3,2,30000,php
shop,1798817529,2,1,40000,php
shop,1798818129,2,1,40000,php
blog,1798818394,3,2,30000,php
shop,1798818729,2,1,40000,php
shop,1798819329,2,1,40000,php
blog,1798819594,3,2,30000,php
shop,1798819929,2,1,40000,php
shop,1798820529,2,1,40000,php
photos,1798820704,4,3,60000,thumbs.sh
blog,1798820794,3,2,30000,php
shop,1798821129,2,1,40000,php
shop,1798821729,2,1,40000,php
blog,1798821994,3,2,30000,php
shop,1798822329,2,1,40000,php
shop,1798822929,2,1,40000,php
blog,1798823194,3,2,30000,php
shop,1798823529,2,1,40000,php
shop,1798824129,2,1,40000,php
photos,1798824304,4,3,60000,thumbs.sh
blog,1798824394,3,2,30000,php
shop,1798824729,2,1,40000,php
shop,1798825329,2,1,40000,php
sync,1798825380,180,170,50000,rsync
blog,1798825594,3,2,30000,php
shop,1798825929,2,1,40000,php
shop,1798826529,2,1,40000,php
blog,1798826794,3,2,30000,php
shop,1798827129,2,1,40000,php
shop,1798827729,2,1,40000,php
photos,1798827904,4,3,60000,thumbs.sh
blog,1798827994,3,2,30000,php
shop,1798828329,2,1,40000,php
shop,1798828929,2,1,40000,php
blog,1798829194,3,2,30000,php
wiki,1798829221,1,1,20000,python
shop,1798829529,2,1,40000,php
shop,1798830129,2,1,40000,php
blog,1798830394,3,2,30000,php
shop,1798830729,2,1,40000,php
shop,1798831329,2,1,40000,php
photos,1798831504,4,3,60000,thumbs.sh
blog,1798831594,3,2,30000,php
shop,1798831929,2,1,40000,php
shop,1798832529,2,1,40000,php
blog,1798832794,3,2,30000,php
shop,1798833129,2,1,40000,php
shop,1798833729,2,1,40000,php
blog,1798833994,3,2,30000,php
shop,1798834329,2,1,40000,php
shop,1798834929,2,1,40000,php
photos,1798835104,4,3,60000,thumbs.sh
blog,1798835194,3,2,30000,php
shop,1798835529,2,1,40000,php
shop,1798836129,2,1,40000,php
index,1798836180,180,165,50000,indexer
blog,1798836394,3,2,30000,php
shop,1798836729,2,1,40000,php
shop,1798837329,2,1,40000,php
blog,1798837594,3,2,30000,php
shop,1798837929,2,1,40000,php
shop,1798838529,2,1,40000,php
photos,1798838704,4,3,60000,thumbs.sh
blog,1798838794,3,2,30000,php
shop,1798839129,2,1,40000,php
shop,1798839729,2,1,40000,php
sync,1798839780,180,170,50000,rsync
blog,1798839994,3,2,30000,php
shop,1798840329,2,1,40000,php
shop,1798840929,2,1,40000,php
blog,1798841194,3,2,30000,php
shop,1798841529,2,1,40000,php
shop,1798842129,2,1,40000,php
photos,1798842304,4,3,60000,thumbs.sh
blog,1798842394,3,2,30000,php
shop,1798842729,2,1,40000,php
shop,1798843329,2,1,40000,php
blog,1798843594,3,2,30000,php
shop,1798843929,2,1,40000,php
shop,1798844529,2,1,40000,php
blog,1798844794,3,2,30000,php
shop,1798845129,2,1,40000,php
shop,1798845729,2,1,40000,php
photos,1798845904,4,3,60000,thumbs.sh
blog,1798845994,3,2,30000,php
shop,1798846329,2,1,40000,php
shop,1798846929,2,1,40000,php
blog,1798847194,3,2,30000,php
shop,1798847529,2,1,40000,php
shop,1798848129,2,1,40000,php
blog,1798848394,3,2,30000,php
shop,1798848729,2,1,40000,php
shop,1798849329,2,1,40000,php
photos,1798849504,4,3,60000,thumbs.sh
blog,1798849594,3,2,30000,php
shop,1798849929,2,1,40000,php
shop,1798850529,2,1,40000,php
blog,1798850794,3,2,30000,php
wiki,1798850821,1,1,20000,python
shop,1798851129,2,1,40000,php
shop,1798851729,2,1,40000,php
blog,1798851994,3,2,30000,php
shop,1798852329,2,1,40000,php
shop,1798852929,2,1,40000,php
photos,1798853104,4,3,60000,thumbs.sh
blog,1798853194,3,2,30000,php
shop,1798853529,2,1,40000,php
shop,1798854129,2,1,40000,php
sync,1798854180,180,170,50000,rsync
blog,1798854394,3,2,30000,php
shop,1798854729,2,1,40000,php
shop,1798855329,2,1,40000,php
blog,1798855594,3,2,30000,php
shop,1798855929,2,1,40000,php
shop,1798856529,2,1,40000,php
photos,1798856704,4,3,60000,thumbs.sh
blog,1798856794,3,2,30000,php
shop,1798857129,2,1,40000,php
shop,1798857729,2,1,40000,php
blog,1798857994,3,2,30000,php
shop,1798858329,2,1,40000,php
shop,1798858929,2,1,40000,php
blog,1798859194,3,2,30000,php
backup,1798859340,540,530,100000,gzip
backup,1798859340,540,500,100000,mysqldump
shop,1798859529,2,1,40000,php
shop,1798860129,2,1,40000,php
photos,1798860304,4,3,60000,thumbs.sh
blog,1798860394,3,2,30000,php
shop,1798860729,2,1,40000,php
shop,1798861329,2,1,40000,php
blog,1798861594,3,2,30000,php
shop,1798861929,2,1,40000,php
shop,1798862529,2,1,40000,php
blog,1798862794,3,2,30000,php
shop,1798863129,2,1,40000,php
shop,1798863729,2,1,40000,php
photos,1798863904,4,3,60000,thumbs.sh
blog,1798863994,3,2,30000,php
shop,1798864329,2,1,40000,php
shop,1798864929,2,1,40000,php
blog,1798865194,3,2,30000,php
shop,1798865529,2,1,40000,php
shop,1798866129,2,1,40000,php
blog,1798866394,3,2,30000,php
shop,1798866729,2,1,40000,php
shop,1798867329,2,1,40000,php
photos,1798867504,4,3,60000,thumbs.sh
blog,1798867594,3,2,30000,php
shop,1798867929,2,1,40000,php
shop,1798868529,2,1,40000,php
sync,1798868580,180,170,50000,rsync
index,1798868580,180,165,50000,indexer
blog,1798868794,3,2,30000,php
shop,1798869129,2,1,40000,php
shop,1798869729,2,1,40000,php
blog,1798869994,3,2,30000,php
shop,1798870329,2,1,40000,php
shop,1798870929,2,1,40000,php
photos,1798871104,4,3,60000,thumbs.sh
blog,1798871194,3,2,30000,php
shop,1798871529,2,1,40000,php
shop,1798872129,2,1,40000,php
blog,1798872394,3,2,30000,php
wiki,1798872421,1,1,20000,python
shop,1798872729,2,1,40000,php
shop,1798873329,2,1,40000,php
blog,1798873594,3,2,30000,php
shop,1798873929,2,1,40000,php
shop,1798874529,2,1,40000,php
photos,1798874704,4,3,60000,thumbs.sh
blog,1798874794,3,2,30000,php
shop,1798875129,2,1,40000,php
shop,1798875729,2,1,40000,php
blog,1798875994,3,2,30000,php
shop,1798876329,2,1,40000,php
shop,1798876929,2,1,40000,php
blog,1798877194,3,2,30000,php
shop,1798877529,2,1,40000,php
shop,1798878129,2,1,40000,php
photos,1798878304,4,3,60000,thumbs.sh
blog,1798878394,3,2,30000,php
shop,1798878729,2,1,40000,php
shop,1798879329,2,1,40000,php
blog,1798879594,3,2,30000,php
shop,1798879929,2,1,40000,php
shop,1798880529,2,1,40000,php
blog,1798880794,3,2,30000,php
shop,1798881129,2,1,40000,php
shop,1798881729,2,1,40000,php
photos,1798881904,4,3,60000,thumbs.sh
blog,1798881994,3,2,30000,php
shop,1798882329,2,1,40000,php
shop,1798882929,2,1,40000,php
sync,1798882980,180,170,50000,rsync
blog,1798883194,3,2,30000,php
shop,1798883529,2,1,40000,php
shop,1798884129,2,1,40000,php
blog,1798884394,3,2,30000,php
shop,1798884729,2,1,40000,php
shop,1798885329,2,1,40000,php
photos,1798885504,4,3,60000,thumbs.sh
blog,1798885594,3,2,30000,php
shop,1798885929,2,1,40000,php
shop,1798886529,2,1,40000,php
blog,1798886794,3,2,30000,php
shop,1798887129,2,1,40000,php
shop,1798887729,2,1,40000,php
blog,1798887994,3,2,30000,php
shop,1798888329,2,1,40000,php
shop,1798888929,2,1,40000,php
photos,1798889104,4,3,60000,thumbs.sh
blog,1798889194,3,2,30000,php
shop,1798889529,2,1,40000,php
shop,1798890129,2,1,40000,php
blog,1798890394,3,2,30000,php
shop,1798890729,2,1,40000,php
shop,1798891329,2,1,40000,php
blog,1798891594,3,2,30000,php
shop,1798891929,2,1,40000,php
shop,1798892529,2,1,40000,php
photos,1798892704,4,3,60000,thumbs.sh
blog,1798892794,3,2,30000,php
shop,1798893129,2,1,40000,php
shop,1798893729,2,1,40000,php
blog,1798893994,3,2,30000,php
wiki,1798894021,1,1,20000,python
shop,1798894329,2,1,40000,php
shop,1798894929,2,1,40000,php
blog,1798895194,3,2,30000,php
shop,1798895529,2,1,40000,php
shop,1798896129,2,1,40000,php
photos,1798896304,4,3,60000,thumbs.sh
blog,1798896394,3,2,30000,php
shop,1798896729,2,1,40000,php
shop,1798897329,2,1,40000,php
sync,1798897380,180,170,50000,rsync
blog,1798897594,3,2,30000,php
shop,1798897929,2,1,40000,php
shop,1798898529,2,1,40000,php
blog,1798898806,15,2,30000,php
shop,1798899135,8,1,40000,php
photos,1798899240,840,360,200000,resize.sh
photos,1798899360,840,360,200000,resize.sh
photos,1798899480,840,360,200000,resize.sh
photos,1798899503,600,130,90000,exif
photos,1798899527,540,40,90000,curl
photos,1798899551,720,200,90000,zip
photos,1798899600,840,360,200000,resize.sh
photos,1798899617,540,150,90000,
photos,1798899720,840,360,200000,resize.sh
shop,1798899735,8,1,40000,php
photos,1798899840,840,360,200000,resize.sh
photos,1798899904,4,3,60000,thumbs.sh
photos,1798899960,840,360,200000,resize.sh
blog,1798900006,15,2,30000,php
photos,1798900080,840,360,200000,resize.sh
shop,1798900329,2,1,40000,php
shop,1798900929,2,1,40000,php
index,1798900980,180,165,50000,indexer
blog,1798901194,3,2,30000,php
shop,1798901529,2,1,40000,php
shop,1798902129,2,1,40000,php
blog,1798902394,3,2,30000,php
shop,1798902729,2,1,40000,php
shop,1798903329,2,1,40000,php
photos,1798903504,4,3,60000,thumbs.sh
blog,1798903594,3,2,30000,php
shop,1798903929,2,1,40000,php
shop,1798904529,2,1,40000,php
blog,1798904794,3,2,30000,php
shop,1798905129,2,1,40000,php
shop,1798905729,2,1,40000,php
blog,1798905994,3,2,30000,php
shop,1798906329,2,1,40000,php
shop,1798906929,2,1,40000,php
photos,1798907104,4,3,60000,thumbs.sh
blog,1798907194,3,2,30000,php
shop,1798907529,2,1,40000,php
shop,1798908129,2,1,40000,php
blog,1798908394,3,2,30000,php
shop,1798908729,2,1,40000,php
shop,1798909329,2,1,40000,php
blog,1798909594,3,2,30000,php
shop,1798909929,2,1,40000,php
shop,1798910529,2,1,40000,php
photos,1798910704,4,3,60000,thumbs.sh
blog,1798910794,3,2,30000,php
shop,1798911129,2,1,40000,php
shop,1798911729,2,1,40000,php
sync,1798911780,180,170,50000,rsync
blog,1798911994,3,2,30000,php
shop,1798912329,2,1,40000,php
shop,1798912929,2,1,40000,php
blog,1798913194,3,2,30000,php
shop,1798913529,2,1,40000,php
shop,1798914129,2,1,40000,php
photos,1798914304,4,3,60000,thumbs.sh
blog,1798914394,3,2,30000,php
shop,1798914729,2,1,40000,php
shop,1798915329,2,1,40000,php
blog,1798915594,3,2,30000,php
wiki,1798915621,1,1,20000,python
shop,1798915929,2,1,40000,php
shop,1798916529,2,1,40000,php
blog,1798916794,3,2,30000,php
shop,1798917129,2,1,40000,php
shop,1798917729,2,1,40000,php
photos,1798917904,4,3,60000,thumbs.sh
blog,1798917994,3,2,30000,php
shop,1798918329,2,1,40000,php
shop,1798918929,2,1,40000,php
blog,1798919194,3,2,30000,php
shop,1798919529,2,1,40000,php
shop,1798920135,8,1,40000,php
blog,1798920394,3,2,30000,php
video,1798920660,660,590,300000,ffmpeg
video,1798920660,660,590,300000,ffmpeg
photos,1798920660,660,560,200000,zip
shop,1798920729,2,1,40000,php
shop,1798921329,2,1,40000,php
photos,1798921504,4,3,60000,thumbs.sh
blog,1798921594,3,2,30000,php
shop,1798921929,2,1,40000,php
shop,1798922529,2,1,40000,php
blog,1798922794,3,2,30000,php
shop,1798923129,2,1,40000,php
shop,1798923729,2,1,40000,php
blog,1798923994,3,2,30000,php
shop,1798924329,2,1,40000,php
shop,1798924929,2,1,40000,php
photos,1798925104,4,3,60000,thumbs.sh
blog,1798925194,3,2,30000,php
shop,1798925529,2,1,40000,php
shop,1798926129,2,1,40000,php
sync,1798926180,180,170,50000,rsync
blog,1798926394,3,2,30000,php
shop,1798926729,2,1,40000,php
shop,1798927329,2,1,40000,php
blog,1798927594,3,2,30000,php
shop,1798927929,2,1,40000,php
shop,1798928529,2,1,40000,php
photos,1798928704,4,3,60000,thumbs.sh
blog,1798928794,3,2,30000,php
shop,1798929129,2,1,40000,php
shop,1798929729,2,1,40000,php
blog,1798929994,3,2,30000,php
shop,1798930329,2,1,40000,php
shop,1798930929,2,1,40000,php
blog,1798931194,3,2,30000,php
shop,1798931529,2,1,40000,php
shop,1798932129,2,1,40000,php
photos,1798932304,4,3,60000,thumbs.sh
blog,1798932394,3,2,30000,php
shop,1798932729,2,1,40000,php
shop,1798933329,2,1,40000,php
index,1798933380,180,165,50000,indexer
blog,1798933594,3,2,30000,php
shop,1798933929,2,1,40000,php
shop,1798934529,2,1,40000,php
blog,1798934794,3,2,30000,php
shop,1798935129,2,1,40000,php
shop,1798935729,2,1,40000,php
photos,1798935904,4,3,60000,thumbs.sh
blog,1798935994,3,2,30000,php
shop,1798936329,2,1,40000,php
shop,1798936929,2,1,40000,php
blog,1798937194,3,2,30000,php
wiki,1798937221,1,1,20000,python
shop,1798937529,2,1,40000,php
shop,1798938129,2,1,40000,php
blog,1798938394,3,2,30000,php
shop,1798938729,2,1,40000,php
shop,1798939329,2,1,40000,php
photos,1798939504,4,3,60000,thumbs.sh
blog,1798939594,3,2,30000,php
shop,1798939929,2,1,40000,php
shop,1798940529,2,1,40000,php
sync,1798940580,180,170,50000,rsync
blog,1798940794,3,2,30000,php
shop,1798941129,2,1,40000,php
shop,1798941729,2,1,40000,php
blog,1798941994,3,2,30000,php
shop,1798942329,2,1,40000,php
shop,1798942929,2,1,40000,php
photos,1798943104,4,3,60000,thumbs.sh
blog,1798943194,3,2,30000,php
shop,1798943529,2,1,40000,php
shop,1798944129,2,1,40000,php
blog,1798944394,3,2,30000,php
shop,1798944729,2,1,40000,php
shop,1798945329,2,1,40000,php
blog,1798945594,3,2,30000,php
backup,1798945740,540,530,100000,gzip
backup,1798945740,540,500,100000,mysqldump
shop,1798945929,2,1,40000,php
shop,1798946529,2,1,40000,php
photos,1798946704,4,3,60000,thumbs.sh
blog,1798946794,3,2,30000,php
shop,1798947129,2,1,40000,php
shop,1798947729,2,1,40000,php
blog,1798947994,3,2,30000,php
shop,1798948329,2,1,40000,php
shop,1798948929,2,1,40000,php
blog,1798949194,3,2,30000,php
shop,1798949529,2,1,40000,php
shop,1798950129,2,1,40000,php
photos,1798950304,4,3,60000,thumbs.sh
blog,1798950394,3,2,30000,php
shop,1798950729,2,1,40000,php
shop,1798951329,2,1,40000,php
blog,1798951594,3,2,30000,php
shop,1798951929,2,1,40000,php
shop,1798952529,2,1,40000,php
blog,1798952794,3,2,30000,php
shop,1798953129,2,1,40000,php
shop,1798953729,2,1,40000,php
photos,1798953904,4,3,60000,thumbs.sh
blog,1798953994,3,2,30000,php
shop,1798954329,2,1,40000,php
shop,1798954929,2,1,40000,php
sync,1798954980,180,170,50000,rsync
blog,1798955194,3,2,30000,php
shop,1798955529,2,1,40000,php
shop,1798956129,2,1,40000,php
blog,1798956394,3,2,30000,php
shop,1798956729,2,1,40000,php
shop,1798957329,2,1,40000,php
photos,1798957504,4,3,60000,thumbs.sh
blog,1798957594,3,2,30000,php
shop,1798957929,2,1,40000,php
shop,1798958529,2,1,40000,php
blog,1798958794,3,2,30000,php
wiki,1798958821,1,1,20000,python
shop,1798959129,2,1,40000,php
shop,1798959729,2,1,40000,php
blog,1798959994,3,2,30000,php
shop,1798960329,2,1,40000,php
shop,1798960929,2,1,40000,php
photos,1798961104,4,3,60000,thumbs.sh
blog,1798961194,3,2,30000,php
shop,1798961529,2,1,40000,php
shop,1798962129,2,1,40000,php
blog,1798962394,3,2,30000,php
shop,1798962729,2,1,40000,php
shop,1798963329,2,1,40000,php
blog,1798963594,3,2,30000,php
shop,1798963929,2,1,40000,php
shop,1798964529,2,1,40000,php
photos,1798964704,4,3,60000,thumbs.sh
blog,1798964794,3,2,30000,php
shop,1798965129,2,1,40000,php
shop,1798965729,2,1,40000,php
index,1798965780,180,165,50000,indexer
blog,1798965994,3,2,30000,php
shop,1798966329,2,1,40000,php
shop,1798966929,2,1,40000,php
blog,1798967194,3,2,30000,php
shop,1798967529,2,1,40000,php
shop,1798967820,1020,120,3000000,import.php
shop,1798967820,1020,300,900000,reindex.php
shop,1798968129,2,1,40000,php
photos,1798968304,4,3,60000,thumbs.sh
blog,1798968394,3,2,30000,php
shop,1798968729,2,1,40000,php
shop,1798969329,2,1,40000,php
sync,1798969380,180,170,50000,rsync
blog,1798969594,3,2,30000,php
shop,1798969929,2,1,40000,php
shop,1798970529,2,1,40000,php
blog,1798970794,3,2,30000,php
shop,1798971129,2,1,40000,php
shop,1798971729,2,1,40000,php
photos,1798971904,4,3,60000,thumbs.sh
blog,1798971994,3,2,30000,php
shop,1798972329,2,1,40000,php
shop,1798972929,2,1,40000,php
blog,1798973194,3,2,30000,php
shop,1798973529,2,1,40000,php
shop,1798974129,2,1,40000,php
blog,1798974394,3,2,30000,php
shop,1798974729,2,1,40000,php
shop,1798975329,2,1,40000,php
photos,1798975504,4,3,60000,thumbs.sh
blog,1798975594,3,2,30000,php
shop,1798975929,2,1,40000,php
shop,1798976529,2,1,40000,php
blog,1798976794,3,2,30000,php
shop,1798977129,2,1,40000,php
shop,1798977729,2,1,40000,php
blog,1798977994,3,2,30000,php
shop,1798978329,2,1,40000,php
shop,1798978929,2,1,40000,php
photos,1798979104,4,3,60000,thumbs.sh
blog,1798979194,3,2,30000,php
shop,1798979529,2,1,40000,php
shop,1798980129,2,1,40000,php
blog,1798980394,3,2,30000,php
wiki,1798980421,1,1,20000,python
shop,1798980729,2,1,40000,php
shop,1798981329,2,1,40000,php
blog,1798981594,3,2,30000,php
shop,1798981929,2,1,40000,php
shop,1798982529,2,1,40000,php
photos,1798982704,4,3,60000,thumbs.sh
blog,1798982794,3,2,30000,php
shop,1798983129,2,1,40000,php
shop,1798983729,2,1,40000,php
sync,1798983780,180,170,50000,rsync
blog,1798983994,3,2,30000,php
shop,1798984329,2,1,40000,php
shop,1798984929,2,1,40000,php
blog,1798985194,3,2,30000,php
shop,1798985529,2,1,40000,php
shop,1798986129,2,1,40000,php
photos,1798986304,4,3,60000,thumbs.sh
blog,1798986394,3,2,30000,php
shop,1798986729,2,1,40000,php
shop,1798987329,2,1,40000,php
blog,1798987594,3,2,30000,php
shop,1798987929,2,1,40000,php
shop,1798988529,2,1,40000,php
blog,1798988794,3,2,30000,php
shop,1798989129,2,1,40000,php
shop,1798989729,2,1,40000,php
photos,1798989904,4,3,60000,thumbs.sh
blog,1798989994,3,2,30000,php
shop,1798990329,2,1,40000,php
shop,1798990929,2,1,40000,php
blog,1798991194,3,2,30000,php
shop,1798991529,2,1,40000,php
shop,1798992129,2,1,40000,php
blog,1798992394,3,2,30000,php
shop,1798992729,2,1,40000,php
shop,1798993329,2,1,40000,php
photos,1798993504,4,3,60000,thumbs.sh
blog,1798993594,3,2,30000,php
shop,1798993929,2,1,40000,php
shop,1798994529,2,1,40000,php
blog,1798994794,3,2,30000,php
shop,1798995129,2,1,40000,php
shop,1798995729,2,1,40000,php
blog,1798995994,3,2,30000,php
shop,1798996329,2,1,40000,php
shop,1798996929,2,1,40000,php
photos,1798997104,4,3,60000,thumbs.sh
blog,1798997194,3,2,30000,php
shop,1798997529,2,1,40000,php
shop,1798998129,2,1,40000,php
sync,1798998180,180,170,50000,rsync
index,1798998180,180,165,50000,indexer
blog,1798998394,3,2,30000,php
shop,1798998729,2,1,40000,php
shop,1798999329,2,1,40000,php
blog,1798999594,3,2,30000,php
shop,1798999929,2,1,40000,php
shop,1799000529,2,1,40000,php
photos,1799000704,4,3,60000,thumbs.sh
blog,1799000794,3,2,30000,php
shop,1799001129,2,1,40000,php
shop,1799001729,2,1,40000,php
blog,1799001994,3,2,30000,php
wiki,1799002021,1,1,20000,python
shop,1799002329,2,1,40000,php
shop,1799002929,2,1,40000,php
blog,1799003194,3,2,30000,php
shop,1799003529,2,1,40000,php
shop,1799004129,2,1,40000,php
photos,1799004304,4,3,60000,thumbs.sh
blog,1799004394,3,2,30000,php
shop,1799004729,2,1,40000,php
shop,1799005329,2,1,40000,php
blog,1799005594,3,2,30000,php
shop,1799005929,2,1,40000,php
shop,1799006529,2,1,40000,php
blog,1799006794,3,2,30000,php
shop,1799007129,2,1,40000,php
shop,1799007729,2,1,40000,php
photos,1799007904,4,3,60000,thumbs.sh
blog,1799007994,3,2,30000,php
shop,1799008329,2,1,40000,php
shop,1799008929,2,1,40000,php
blog,1799009194,3,2,30000,php
shop,1799009529,2,1,40000,php
shop,1799010129,2,1,40000,php
blog,1799010394,3,2,30000,php
shop,1799010729,2,1,40000,php
shop,1799011329,2,1,40000,php
photos,1799011504,4,3,60000,thumbs.sh
blog,1799011594,3,2,30000,php
shop,1799011929,2,1,40000,php
shop,1799012529,2,1,40000,php
sync,1799012580,180,170,50000,rsync
blog,1799012794,3,2,30000,php
shop,1799013129,2,1,40000,php
shop,1799013729,2,1,40000,php
blog,1799013994,3,2,30000,php
shop,1799014329,2,1,40000,php
shop,1799014929,2,1,40000,php
photos,1799015104,4,3,60000,thumbs.sh
blog,1799015194,3,2,30000,php
shop,1799015529,2,1,40000,php
shop,1799016129,2,1,40000,php
blog,1799016394,3,2,30000,php
shop,1799016729,2,1,40000,php
shop,1799017329,2,1,40000,php
blog,1799017594,3,2,30000,php
shop,1799017929,2,1,40000,php
shop,1799018529,2,1,40000,php
photos,1799018704,4,3,60000,thumbs.sh
blog,1799018794,3,2,30000,php
shop,1799019129,2,1,40000,php
shop,1799019729,2,1,40000,php
photos,1799019960,420,400,200000,resize.sh
photos,1799019960,420,400,200000,resize.sh
blog,1799019994,3,2,30000,php
shop,1799020329,2,1,40000,php
