meaning,en,de,fr,it
stop,stop|halt|emergency|estop,stopp|halt|stoppen|stoppe|stoppt|anhalten|halten|haltet|nothalt|notstopp|notaus|not-aus|notfall|abstellen,arrêtez|arrête|arrêter|arrêt|stoppez|stoppe|stopper|halte|urgence,ferma|fermare|fermate|fermi|fermati|fermatevi|arresta|arrestare|alt|emergenza|fermala|fermatela
not stop,do not stop|don't stop|dont stop,nicht anhalten|nicht stoppen,n'arrêtez pas|n'arrête pas|ne pas arrêter|ne stoppez pas,non fermare|non fermate
clear,all clear|clear,alles frei|frei,voie libre|libre|dégagé,via libera|libero|libera
start,start|restart,starten|starte|anfahren|neustart,démarrer|démarrez|démarre|redémarrer|redémarrez,avviare|avvia|avviate|riavviare|riavvia
move slow,slow|slow down|slower,langsam|langsamer|verlangsamen,ralentir|ralentissez|ralentis,rallentare|rallenta|rallentate
move faster,speed up|faster|full speed,schneller|beschleunigen,accélérer|accélérez|accélère,accelerare|accelera|accelerate
move reverse,reverse|back up,rückwärts|rueckwaerts|zurückfahren,reculer|reculez|marche arrière,retromarcia|indietro
task load,load|board,beladen|einsteigen,embarquer|embarquez|charger|chargez,caricare|carica|caricate
task unload,unload,entladen|aussteigen,débarquer|débarquez|décharger|déchargez,scaricare|scarica|scaricate
task check,check|inspect,prüfen|pruefen|prüfe|kontrollieren,vérifier|vérifiez|vérifie|contrôlez,controllare|controlla|controllate
task assist,assist|help,helfen|hilf,aider|aidez|aide,aiutare|aiuta|aiutate
not,not|no|never|don't|dont|cannot|can't|cant|isn't|isnt|won't|wont|mustn't|mustnt|shouldn't|shouldnt|aren't|arent|doesn't|doesnt|didn't|didnt|wasn't|wasnt|hasn't|hasnt|haven't|havent|wouldn't|wouldnt|couldn't|couldnt|needn't|neednt|ain't|aint|weren't|werent|hadn't|hadnt|shan't|shant,nicht|nein|nie|niemals|kein|keine|keinen|keinesfalls,ne pas|ne|n|pas|jamais|ne jamais|non,non|no|mai
lift,lift|lift number|chairlift,Lift|Lift Nummer|Lift Nr|Sessellift|Bahn|Sesselbahn,télésiège|télésiège numéro|remontée,seggiovia|seggiovia numero|impianto
chair,chair|chair number|seat,Sessel|Sessel Nummer|Sessel Nr|Sitz,siège|siège numéro,seggiola|seggiola numero|seggiolino|sedia
ignore,please|thanks|thank you|over|the|is|on|for,bitte|danke|Ende|der|die|das|den|ist|Sie|an|für,s'il vous plaît|s'il te plaît|merci|à vous|terminé|le|la|l|est|au|du|pour,per favore|per piacere|grazie|passo|il|lo|la|l|è|della|per
0,zero,null,zéro,zero
1,one,eins,un,uno
2,two,zwei|zwo,deux,due
3,three,drei,trois,tre
4,four,vier,quatre,quattro
5,five,fünf|fuenf,cinq,cinque
6,six,sechs,six,sei
7,seven,sieben,sept,sette
8,eight,acht,huit,otto
9,nine,neun,neuf,nove
10,ten,zehn,dix,dieci
11,eleven,elf,onze,undici
12,twelve,zwölf|zwoelf,douze,dodici
13,thirteen,dreizehn,treize,tredici
14,fourteen,vierzehn,quatorze,quattordici
15,fifteen,fünfzehn|fuenfzehn,quinze,quindici
16,sixteen,sechzehn,seize,sedici
17,seventeen,siebzehn,dix-sept,diciassette
18,eighteen,achtzehn,dix-huit,diciotto
19,nineteen,neunzehn,dix-neuf,diciannove
20,twenty,zwanzig,vingt,venti
30,thirty,dreißig,trente,trenta
40,forty,vierzig,quarante,quaranta
50,fifty,fünfzig|fuenfzig,cinquante,cinquanta
60,sixty,sechzig,soixante,sessanta
70,seventy,siebzig,soixante-dix|septante,settanta
80,eighty,achtzig,quatre-vingts|quatre-vingt|huitante,ottanta
90,ninety,neunzig,quatre-vingt-dix|nonante,novanta
100,hundred,hundert,cent|cents,cento
1000,thousand,tausend,mille,mille
