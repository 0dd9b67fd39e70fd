word,pinyin,lesson,meaning
你好,nǐ hǎo,1,hello
好,hǎo,1,good
谢谢,xièxie,1,thank you
吗,ma,1,question word
老师,lǎoshī,1,teacher
学生,xuésheng,1,student
妈妈,māma,2,mother
他,tā,2,he
她,tā,2,she
女儿,nǚ'ér,2,daughter
哪儿,nǎr,3,where
肯尼亚,Kěnníyà,3,Kenya
内罗毕,Nèiluóbì,3,Nairobi
中国,Zhōngguó,3,China
西安,Xī'ān,3,Xi'an
想念,xiǎngniàn,4,to miss
下,xià,4,down
先,xian1,5,first
新年,xin1 nian2,5,New Year
马,ma3,5,horse
爱好,ai4hao4,6,hobby
忙,mang2,1,busy
饿,e4,6,hungry
儿子,er2zi,2,son
二,er4,1,two
